# The merchant's phrase book. Each line is a code word, and then the phrase that it stands for.
# Phrases may overlap. The book is read when the program is built, so a mistake here stops the build.

# Travel
ABACUS     arrived safely
ACORN      have arrived safely
ADMIRAL    arrived safely this morning
ALCOVE     arriving tomorrow
ALMANAC    meet me
AMBER      meet me at the station
ANVIL      at the station
APRICOT    by the next train
ARBOUR     by the first train
ASPEN      missed the train
ATLAS      delayed by bad weather
AWNING     on my way home

# Money
BADGER     send money
BALLAD     please send
BANJO      please send more
BARLEY     send money at once
BEACON     more money at once
BELFRY     out of money
BISON      payment received
BOBBIN     will pay on delivery
BRAMBLE    cannot pay until
BUGLE      what is your lowest price

# Trade
CAMEO      the ship
CANDLE     the ship has sailed
CAPSTAN    the ship has arrived
CEDAR      has arrived in port
CHISEL     the cargo
CINDER     lost at sea
CLOVER     in good condition
COBALT     damaged by water
COMET      prices are rising
CONDOR     prices are falling
CORAL      buy all you can
CRUMPET    sell everything
CUTLASS    accept your offer
CYMBAL     cannot accept your offer
CYPRESS    cancel the order

# Times
DAHLIA     at once
DAMSON     as soon as possible
DERRICK    this morning
DINGHY     this evening
DOLPHIN    tomorrow morning
DOMINO     tomorrow evening
DRAGOON    next week
DYNAMO     immediately

# Family
FALCON     all is well
FENNEL     do not worry
FERRET     don't worry
FIDDLE     come home
FLAGON     come home at once
FLINT      love to all
FOSSIL     I love you
FRESCO     I miss you
FRIGATE    wish you were here
FURLONG    happy birthday
GALLEON    many happy returns
GANNET     congratulations
GARNET     mother and baby are well
GAZELLE    will you marry me
GIMLET     get well soon

# Letters and replies
HALIBUT    thank you
HARPOON    thank you very much
HAZEL      thank you for your letter
HERON      letter follows
HICKORY    please reply
HORNET     reply by telegram
HUSSAR     let me know
HYACINTH   sorry to hear

# Everyday words
JACKDAW    I am
JASMINE    I have
JASPER     I will
JETTY      we are
JUNIPER    we have

# A day out
MAGPIE     at the museum
MALLET     I am at the museum
MARMOT     having a wonderful time
MINNOW     having a great time
MULBERRY   see you soon
MUSKET     the weather is
