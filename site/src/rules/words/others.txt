abacuses abandoned abandons abated abater abates abating abbeys abbots abduct abducted abducting
abducts abets abetted abetting abhorred abhorrer abhorring abhors abided abider abides abiding
abilities abjectly abler ablest ably abodes abolished abolishes abounded abounding abounds abridged
abridges abridging abrupter abruptest abruptly absences absented absenter absenting absently absents
absolutes absorbed absorber absorbers absorbing absorbs abstained abstains abstracts absurder
absurdest absurdly abuse abused abuser abusers abuses abusing abuts abutted abutter abutters
abutting abysses acacias academics academies accented accenting accents accepted accepter accepters
accepting accepts accessed accesses accessing accidents acclaimed acclaims accorded accorder
accorders according accords accounted accounts accrued accrues accruing accused accuser accusers
accuses accusing aced acer aces ached aches achier achiest achieved achieves achieving aching achy
acidly acids acing acmes acned acnes acorns acoustics acquaints acquired acquires acquiring acquits
acquitted acquitter acres acrider acridest acridly acrobats acronyms acrylics acted acting actioned
actioning actions activated activates actively actives actors actresses acts actuals acumens acutely
acuter acutes acutest adages adamantly adamants adapted adapter adapters adapting adapts added adder
adders addict addicted addicting addicts adding additions addled addles addling addressed addresses
adds adepter adeptest adeptly adepts adhered adherer adherers adheres adhering adhesives adieus
adjoined adjoining adjoins adjourned adjourns adjusted adjuster adjusters adjusting adjusts admirals
admired admirer admirers admires admiring admits admitted admitting adobes adopted adopter adopters
adopting adoptions adopts adorably adored adorer adorers adores adoring adorned adorning adorns
adroiter adroitest adroitly adultly adults advanced advances advancing advents adverbs adversed
adversely adverses adversing adverted adverting adverts advices advised adviser advisers advises
advising advisors advocated advocates adzed adzes adzing aeons aerially aerials aerobics aerosols
affably affairs affected affecter affecting affects affirmed affirming affirms affixed affixes
affixing afflicted afflicts affluents afforded affording affords afters agapes agars agates agaves
aged ageing agencies agendas agented agenting agents ages agilely agiler agilest agilities aging
agitated agitates agitating agonies agony agreed agreeing agreer agreers agrees agues ahems ahoys
aided aider aiders aides aiding aids ailed ailing ails aimed aimer aimers aiming aims aired airer
airers airest airfields airflows airier airiest airily
airing airings airlifted airlifts airlines airlocks
airmailed airmails airplanes airports airs airships airways airy aisled aisles aisling alarmed
alarming alarms alases albums alchemies alcohols alcoved alcoves alders alerted alerter alerters
alertest alerting alertly alerts ales alfalfas algebras aliased aliases aliasing alibied alibiing
alibis aliened aliener aliening aliens alighted alighting alights aligned aligner aligners aligning
aligns alkalis allayed allaying allays alleged alleges alleging allergies alleys alliances allied
allier allies allocated allocates allots allotted allotter allotting allowed allowing allows alloyed
alloying alloys alluded alludes alluding allured allures alluring allying almanacs almonds aloes
alohas aloofly alpacas alphabets alphas alpines altars altered alterer alterers altering alters
altitudes altos alums amassed amasser amasses amassing amateurs amazed amazes amazing ambers
ambients ambitions ambled ambler amblers ambles ambling ambushed ambusher ambushers ambushes
ambushing amended amender amending amends amened amener amening amens amethysts amiably amities
ammonias amnesias amoebas amounted amounting amounts ampler amplest amplified amplifies amulets
amused amuser amusers amuses amusing anagrams analogies analogs analysts analyzed analyzes analyzing
anarchies anatomies ancestors anchored anchoring anchors anchovies anciently ancients anecdotes
anemones angels angered angering angers angled angler anglers angles angling angrier angriest
angrily angsts anguished anguishes angularly animals animated animately animates animating anises
ankhs ankled ankles anklets ankling annexed annexes annexing announced announces annoyed annoyer
annoyers annoying annoys annually annuals annulled annulling annuls anointed anointer anointing
anoints anomalies anons anoraks answered answerer answerers answering answers anteaters anted
anteing antelopes antennas antes anthemed antheming anthems anthills antics antidoted antidotes
antiqued antiques antiquing antlered antlers ants anvilled anvilling anvils anxieties anxiously
anybodies anythings anyways aortas apathies aped aper apes apexes aphids apiaries aping aplombs
apologies apostles appalled appalling appalls appareled apparels appealed appealer appealing appeals
appeared appearer appearers appearing appears appeased appeases appeasing appended appender
appenders appending appends appetites applauded applauds applauses apples applied applier appliers
applies appliqued appliques applying appointed appoints appraised appraises approvals approved
approves approving apricots aproned aprons apses apter
aptest aptitudes aquariums aquas aquatics aqueducts
arables arbors arcaded arcades arcading arcanely arced arched archer archeries archers arches
archest arching archived archives archiving archly archways arcing arcs arctics ardently ardors
arduously areas arenas argons argued arguer arguers argues arguing arguments arias aridly ariser
arises arising arks armadas armchairs armed armer armers armfuls armies arming armored armorer
armorers armoring armors armory armoured armourer armourers armouring armours armoury armpits arms
aromas aroused arouses arousing arranged arranges arranging arrayed arrayer arraying arrays arrested
arrester arresters arresting arrests arrivals arrived arriver arrives arriving arrowed arrowing
arrows arsenals arson arsons arteries artfully articled articles articling artier artiest artisans
artists arts artworks arty ascended ascender ascenders ascending ascends ascents ascots ashamedly
ashed asher ashes ashier ashiest ashing ashy asides asked asker askers asking asks aspected
aspecting aspects aspens asphalted asphalts aspics aspired aspirer aspires aspiring aspirins
assailed assailing assails assault assaulted assaults assembled assembles assented assenter
assenting assents asserted asserter asserters asserting asserts assessed assesses assessing assets
assigned assigner assigners assigning assigns assisted assister assisting assists assorted assorter
assorting assorts assumed assumer assumes assuming assured assurer assurers assures assuring
asterisks asteroids asters asthmas astounded astounds astrally astrals astutely astuter astutest
asylums athletes athletics atlases atolls atomics atoms atoned atones atoning atony atopy atriums
attached attacher attachers attaches attaching attacked attacker attackers attacking attacks
attained attainer attainers attaining attains attempted attempts attended attender attenders
attending attends attested attester attesting attests attics attired attires attiring attitudes
attorneys attracted attracts attuned attunes attuning auburns auctioned auctions audibles audibly
audiences audios audited auditing audits augers augmented augments auguster augustest augustly
aunties aunts aunty auras auroras austerely authored authoring authors autos autumns availed
availing avails avasts avatars avenged avenger avengers avenges avenging avenues averaged averagely
averages averaging averred averring avers aversely averted averting averts avians aviaries aviations
aviators avidly avocados avoided avoider avoiders avoiding avoids avowed avower avowing avows
awaited awaiting awaits awakened awakener awakening awakens awakes awaking awarded awarder awarders
awarding awards awed awes awesomely awfuller awfullest awfully awing awninged awnings awrier awriest
axed axes axing axioms axles axons azaleas azures
babbled babbler babblers babbles babbling babblings babes
babied babier babies babiest baboons babying
babyishly bachelors backaches backbones backdrops backed backer backers backfired backfires
backhands backhoes backing backings backlogs backpacks
backs backsides backspins backups backwards backyards
baconer bacons badder baddest baddy badged badgered badgering badgers badges badging badly baffled
baffler bafflers baffles baffling bagels baggages bagged bagger baggers baggier baggiest baggily
bagging baggy bagpipes bags baguettes bailed bailer bailiffs bailing bails baited baiter baiting
baits baked bakeries bakers bakes baking balanced balances balancing balconied balconies balded
balder baldest balding baldly balds baldy baled balefully baler balers bales baling balked balkier
balkiest balking balks balky ballads ballasted ballasts balled baller ballers ballets ballier
balliest balling ballooned balloons balloted balloter balloting ballots ballotter ballparks
ballrooms balls bally balmier balmiest balms balmy balsamed balsaming balsams balsas bamboos banally
bananas bandaged bandages bandaging bandanas banded bander bandied bandier bandies bandiest banding
bandits bands bandying banes banged banger bangers banging bangles bangs banished banisher banishes
banishing banisters banjos banked banker bankers banking bankrupts banks banned bannered bannering
banners banning banqueted banquets bans bantams bantered banterer bantering banters baptisms
baptized baptizes baptizing barbecued barbecues barbed barbered barbering barberry barbers barbing
barbs barded barding bards bared barely barer bares barest bargained bargains barged barges barging
bargy baring baritones barked barker barkers barking barks barleys barnacled barnacles barned
barning barns barnyards barons barony baroquely baroques barraged barrages barraging barred barreled
barreling barrelled barrels barrener barrenest barrenly barrens barriers barring barrows bars
bartered barterer barterers bartering barters basalts baseballs based basely basements baser bases
basest bashed basher bashes bashfully bashing bashings
basics basils basined basing basins basked baskets
basking basks basses bassoons basted baster basters bastes basting bastioned bastions batched
batcher batches batching bathed bather bathers bathes bathing bathrobes bathrooms baths bathtubs
batiks batons bats batted battened battening battens battered batterer batterers batteries battering
batters battier battiest batting battled battler battlers battles battling batty baubles bawled
bawler bawling bawls bayed baying bayoneted bayonets bayous bays bazaars bazookas beached beacher
beaches beachier beachiest beaching beachy beaconed beaconing beacons beaded beadier beadiest
beading beads beady beagled beagler beaglers beagles beagling beaked beakers beaks beamed beamer
beamers beaming beams beanbags beaned beaner beaners beaning beans bearded bearding beards bearer
bearers bearing bearings bears beastlier beastly beasts beater
beaters beating beatings beats beaus beauties beavered beavering
beavers becked becking beckoned beckoning beckons becks becomes becoming bedbugs bedded bedder
bedders bedding beddings bedecked bedecking bedecks
bedlams bedposts bedrocks bedroomed bedrooms beds
bedsides bedtimes beecher beeches beefed beefier beefiest beefing beefs beefy beehives beelined
beelines beelining beeped beeper beepers beeping beeps beerier beeriest beers beery bees beeswaxed
beetled beetler beetles beetling beets befalling befalls befits befitted befitting befriends begets
begetter begetters begettest begetting beggared beggaring beggarly beggars beggary begged begging
beginner beginners beginning begins begonias begs beguiled beguiles beguiling behaved behaver
behaves behaving behaviors behinds beholder beholders beholding beholds beings belatedly belayed
belaying belays belched belches belching belfries belied beliefs belier belies believed believes
believing belittled belittles belled belles bellhops bellied bellies belling bellowed bellowing
bellows bells bellying belonged belonging belongs beloveds belted belting belts bemoaned bemoaning
bemoans bemused bemuses bemusing benched bencher benches benching bended bender benders bendier
bendiest bending bends bendy benefited benefits benignly bents bequeaths bequests berated berates
berating berets bergs berms berried berries berrying berserks berthed berthing berths beryls
beseeched beseeches besets besetting besides besieged besieges besieging bested bester besting
bestowed bestowing bestows bests betas betrayed betrayer betrayers betraying betrays betrothed
betroths bets betted bettered bettering betters betting betweens beveled beveling bevelled beveller
bevellers bevelling bevels beverages bevies bewailed bewailing bewails bewared bewares bewaring
bewilders bewitched bewitches bezels biased biases biasing bibbed bibbing bibles bibs bickered
bickerer bickerers bickering bickers bicycled bicycles bicycling
bidder bidders bidding biddings biddy bided
bider bides biding bids biers bifocals bigged bigger biggest bigging bigot bigoted bigoting bigots
bigs bigwigs biked biker bikers bikes biking bikinied bikinis biles bilged bilges bilging bilked
bilker bilkers bilking bilks billed biller billers
billfolds billing billings billions billowed billowing
billows billowy bills billy binaries binder binders
binding bindings binds binged binges binging bingos
binned binning bins biologies bipeds biplanes birched birches birching birdbaths birdcages birded
birder birders birdied birdieing birdies birding birds birthdays birthed birther birthers birthing
births biscuits bisected bisecting bisects bishoped bishoping bishops bisques bistros biter biters
bites biting bits bittered bitterer bitterest bittering bitterly bitters bittier bittiest bitty
bizarrely blabbed blabber blabbers blabbing blabs blacked blackened blackens blacker blackest
blacking blackly blackouts blacks blacktops bladders bladed blades blading blamed blamer blamers
blames blaming blanched blancher blanches blanching blander blandest blandly blanked blanker
blankest blanketed blankets blanking blankly blanks blared blares blaring blasted blaster blasters
blasting blasts blatantly blazed blazer blazers blazes blazing blazoned blazoner blazoning blazons
bleached bleacher bleachers bleaches bleaching bleaker bleakest bleakly bleaks blearier bleariest
blearily bleated bleater bleating bleats bleeder bleeders bleeding bleeds bleeped bleeper bleepers
bleeping bleeps blemished blemishes blended blender blenders blending blends blessed blesses
blessing blessings blighted blighter blighters blighting
blights blimps blinded blinder blinders blindest
blinding blindly blinds blinked blinker blinkers blinking blinks blipped blipping blips blissed
blisses blistered blisters blithely blither blithest blitzed blitzes blitzing blizzards bloated
bloater bloaters bloating bloats blobbed blobbier blobbiest blobbing blobby blobs blockaded
blockades blocked blocker blockers blockier blockiest blocking blocks blocky blocs blogged blogger
bloggers bloggier bloggiest blogging bloggy blogs blokes blonder blondes blondest blonds blood
blooded bloodier bloodiest bloodily blooding bloods bloody bloomed bloomer bloomers blooming blooms
blossomed blossoms blotched blotches blotchier blotching
blotchy blots blotted blotter blotters blotting
bloused blouses blousier blousiest blousing blousy blower blowers blowier blowiest blowing blows
blowy blubbered blubbers bluebells bluebirds blued bluely bluer blues bluest bluffed bluffer
bluffers bluffest bluffing bluffly bluffs bluing blundered blunders blunted blunter bluntest
blunting bluntly blunts blurbed blurbing blurbs blurred blurrier blurriest blurring blurry blurs
blurted blurter blurting blurts blushed blusher blushers blushes blushing blustered blusters boarded
boarder boarders boarding boards boars boas boasted boaster boasters boasting boasts boated boater
boaters boating boats bobbed bobbing bobbins bobbled bobbles bobbling bobby bobcats bobs bobsleds
boded bodes bodices bodied bodies bodily boding bodying bodyworks bogged boggier boggiest bogging
boggled boggles boggling boggy bogs boiled boiler boilers boiling boils bolder boldest boldly
boleros bolls bolstered bolsters bolted bolter bolting bolts bomb bombarded bombards bombed bomber
bombers bombing bombings bombs bonanzas bonbons bonded
bonder bonders bonding bonds boned bones bonfires
bongos bonier boniest boning bonneted bonneting bonnets bonnier bonniest bonsais bonuses bony booed
booing bookcases booked bookended bookends booker bookers
booking bookings bookishly booklets bookmarks books
bookshops bookworms boomed boomer boomers boomier boomiest booming booms boomy boons boors boos
boosted booster boosters boosting boosts booted booths booting bootlegs boots booty boozed boozer
boozers boozes boozier booziest boozing boozy bordered borderer bordering borders bored boredoms
borer borers bores boring boroughs borrowed borrower borrowers borrowing borrows bosom bosomed
bosomier bosomiest bosoming bosoms bosomy bossed bosser bosses bossier bossiest bossily bossing
bossy botanies botched botcher botchers botches botching bothered bothering bothers bothy bottled
bottler bottlers bottles bottling bottomed bottomer bottoming bottoms boughs bouldered boulders
bounced bouncer bouncers bounces bouncier bounciest bouncily bouncing bouncy bounded bounder
bounders bounding bounds bountied bounties bouquets bourbons boutiques bouts bovinely bovines bowed
bowel bowelled bowelling bowels bowered bowering bowers bowing bowled bowler bowlers bowlines
bowling bowls bows boxcars boxed boxer boxers boxes boxier boxiest boxings boxwoods boxy boycotted
boycotts boyer boyhoods boyishly boys bozos braced bracelets bracer bracers braces bracing brackens
bracketed brackets braes bragged bragger braggers braggest bragging brags braided braider braiding
braids brained brainier brainiest brainily braining brains brainy braised braises braising braked
brakes braking brambled brambles brambling brambly branched branches branching branded brander
branders brandied brandies branding brands brandying branned branning brans brasher brashes brashest
brashly brassed brasses brassier brassiest brassily brassing brassy brats brattier brattiest bratty
braved bravely braver braveries braves bravest braving bravoed bravoing bravos brawled brawler
brawlers brawling brawls brawnier brawniest brawns brawny brayed brayer braying brays brazened
brazening brazenly brazens braziers breached breacher breachers breaches breaching breaded breading
breads breadths breaker breakers breaking breaks breakups breamed breaming breams breast breasted
breasting breasts breathed breather breathers breathes
breathier breathing breaths breathy breeder breeders
breeding breeds breezed breezes breezier breeziest breezily breezing breezy brevities brewed brewer
breweries brewers brewing brews bribed briber briberies bribers bribes bribing bricked bricker
bricking bricks bridals brides bridged bridges bridging bridled bridles bridling briefed briefer
briefest briefing briefings briefly briefs brier
briers brigaded brigades brigading brigands brightens
brighter brightest brighting brightly brights brigs brimmed brimming brims brined briner brines
bringer bringers bringing brings brinier briniest brining brinks briny brioches brisked brisker
briskest briskets brisking briskly brisks bristled
bristles bristlier bristling bristly brittled brittlely
brittles brittling broached broacher broachers broaches broaching broadened broadens broader
broadest broadly broads brocaded brocades brocading broccolis brochures brogues broiled broiler
broilers broiling broils brokenly broker brokers broking broncos bronzed bronzer bronzers bronzes
bronzing bronzy brooches brooded brooder brooders broodier broodiest broodily brooding broods broody
brooked brooking brooks broomed brooming brooms brothered brotherly brothers broths browned browner
brownest brownies browning brownly browns brows browsed browser browsers browses browsing bruised
bruiser bruisers bruises bruising brunched brunches brunching brunettes brunted brunting brunts
brushed brusher brushes brushier brushiest brushing brushy
brusquely brutally bruted bruter brutes bruting
bubbled bubbles bubblier bubbliest bubbling bubbly bucked bucker bucketed bucketing buckets buckeyes
bucking buckled buckler bucklers buckles buckling bucks buckshots buckskins budded buddied buddies
budding buddying budged budges budgeted budgeter budgeters budgeting budgets budging buds buffaloed
buffaloes buffed buffered bufferer bufferers buffering
buffers buffest buffeted buffeters buffeting buffets
buffing buffoons buffs bugged bugger buggers buggier buggies buggiest bugging bugled bugler buglers
bugles bugling bugs builder builders building buildings
builds bulbed bulbing bulbs bulged bulges bulgier
bulgiest bulging bulgy bulked bulker bulkheads bulkier bulkiest bulking bulks bulky bulldogs
bulldozed bulldozes bulled bulleted bulleting bulletins bullets bullfrogs bullied bullier bullies
bulliest bulling bullions bullocks bulls bullying bulrushes bulwarked bulwarks bumbled bumbler
bumblers bumbles bumbling bumped bumper bumpers bumpier bumpiest bumping bumpkins bumps bumpy
bunched bunches bunchier bunchiest bunching bunchy bundled bundler bundles bundling bungalows bunged
bunging bungled bungler bunglers bungles bungling bungs bunions bunked bunkered bunkering bunkers
bunking bunks bunnies buns bunted bunter bunters
bunting buntings bunts buoyantly buoyed buoying buoys
burbled burbler burbles burbling burdened burdening burdens bureaus burgers burglars burgled burgles
burgling burials buried burier buries burlaps burlier
burliest burned burner burners burning burnings
burnished burnishes burns burntly burped burping burps burred burring burritos burros burrowed
burrower burrowers burrowing burrows burrs burster bursting bursts bursty burying buses bushed
busheled busheling bushelled bushels busher bushes bushier bushiest bushing bushy busied busier
busies busiest busily busked busker buskers busking busks buss busted buster busters bustier
bustiest busting bustled bustles bustling busts busty busying butchered butcherly butchers butlered
butlering butlers butted buttered butterer butterers buttering butters buttery buttes butting
buttoned buttoner buttoning buttons butty buxom buxomly buyer buyers buying buyouts buys buzzards
buzzed buzzer buzzers buzzes buzzing buzzwords buzzy bygones bylaws bylined byliner bylines bylining
bypassed bypasses bypassing bytes byways bywords
cabanas cabarets cabbaged cabbages cabbaging cabbed cabbing cabby cabined cabinets cabining cabins
cabled cables cabling cabooses cabs cacaos cached cacheing cacher caches caching cackled cackler
cacklers cackles cackling cackly cactuses caddied caddies caddying cadenced cadences cadencing
cadets cafes caffeines caged cager cagers cages cagier
cagiest caging cairned cairns cajoled cajoler cajolers
cajoles cajoling caked cakes caking calendars calibers
calicoes called caller callers calling callings
calloused callouses callously callower callowest callows calls callused calluses callusing calmed
calmer calmest calming calmly calms calories calved calving calypsos calyxes cambered cambering
cambers camellias camels cameoed cameoing cameos cameras campaigns camped camper campers campfires
camphors campier campiest campily camping camps campsites campuses campy canalled canalling canals
canaries canceled canceler cancelers canceling cancelled canceller cancels cancer cancers candider
candidly candied candies candled candler candlers candles candling candying caned caner caners canes
canines caning canings canisters canned canner canners
cannier canniest cannily canning cannoned cannoning
cannons canoed canoeing canoes canons canopied canopies canopying cans canted canteens cantered
cantering canters canting cantos cants canvased canvaser canvases canvasing canvassed canvasser
canvasses canyoning canyons capably caped capered capering capers capes capitally capitals capped
capping caprices caps capsized capsizes capsizing capstans capsuled capsules capsuling captained
captains captioned captions captives captors captured captures capturing carafes caramels carats
caravans caraways carbons carcass carcasses carded carder carders cardigans cardinals carding cards
cared careered careerer careering careers carefully carer carers cares caressed caresser caresses
caressing carets cargoes caribous caring carnivals caroled caroler carolers caroling carolled
caroller carollers carolling carols carousels carped carper carpers carpeted carpeting carpets
carping carports carps carriages carried carrier carriers carries carrots carroty carrying cars
carted cartels carter carters carting cartoned cartoning cartons cartooned cartoons carts carved
carver carvers carves carving carvings cascaded cascades cascading cased cases cashed cashes cashews
cashiered cashiers cashing cashmeres casing casings casinos
casked casketed casketing caskets casking casks
cassettes castaways caster casters castes casting castings
castled castles castling castors casts casually
casuals cataloged catalogs catalysts catapults catcher catchers catches catchier catchiest catchily
catching catchy catered caterer caterers catering caters catfishes catkins catnapped catnaps catnips
cats catted cattier cattiest cattily catting catty catwalks cauldrons caulked caulker caulkers
caulking caulks caused causer causers causes causeways causing caustics cautioned cautions cavaliers
cavalries caveats caved caver caverned caverning caverns cavers caves caviars caving cavities
cavorted cavorting cavorts cawed cawing caws cayennes ceased ceases ceasing cedars cedary ceded
ceder ceders cedes ceding ceilinged ceilings celeries cellared cellarer cellaring cellars celled
celling cellists cellos cells cemented cementer cementers cementing cements censored censoring
censors censused censuses censusing centaurs centered centering centers centrally centrals centred
centrer centrers centres centring cents centuries ceramics cereals certainly certified certifies
chafed chafer chafes chaffed chaffer chaffing chaffs
chafing chagrined chagrins chai chained chaining
chains chaired chairing chairs chalets chaliced chalices chalked chalkier chalkiest chalking chalks
chalky chambered chambers chamoised chamoises champed champers champing champions champs chanced
chancer chances chancier chanciest chancing chancy changed changer changers changes changing
channeled channels chanted chanter chanters chanting chants chaoses chapels chaplains chapped
chapping chappy chaps chaptered chapters charades charcoals chards charged charger chargers charges
charging charioted chariots charities charmed charmer charmers charming charms charred charring
chars charted chartered charters charting charts chased chaser chasers chases chasing chasms
chastely chaster chastest chateaus chats chatted chattered chatters chattier chattiest chattily
chatting chatty cheapened cheapens cheaper cheapest cheaply cheated cheater cheaters cheating cheats
checked checker checkers checking checkouts checks checkups cheddars cheeked cheekier cheekiest
cheekily cheeking cheeks cheeky cheeped cheeping cheeps cheered cheerer cheerers cheerier cheeriest
cheerily cheering cheers cheery cheesed cheeses cheesier cheesiest cheesing cheesy cheetahs cheffed
cheffing chefs chemicals chemists chequed chequeing chequer chequers cheques chequing cherished
cherishes cherries cherubs chesses chested chestier chestiest chestnuts chests chesty chevroned
chevrons chewed chewer chewers chewier chewiest chewing
chews chewy chia chickened chickens chickpeas
chicks chicly chicories chided chides chiding chiefer chiefest chiefly chiefs chiffons chilled
chiller chillers chillest chillier chilliest chilling chills chilly chimed chimer chimers chimes
chiming chimneyed chimneys chimps chinas chinned chinning
chins chintzes chintzier chintzy chipmunks chipped
chipper chippers chipping chippy chips chipsets chirped chirpier chirpiest chirpily chirping chirps
chirpy chiseled chiseler chiselers chiseling chiselled chiseller chisels chits chives chivy chocked
chocker chocking chocks choicely choicer choices choicest choirboys choired choiring choirs choked
choker chokers chokes choking chomped chomper chompers chomping chomps chooser choosers chooses
choosier choosiest choosing choosy chopped chopper choppers choppier choppiest choppily chopping
choppy chops chorally chorals chorded chording chords chored chores choring chortled chortles
chortling chorused choruses chorusing chowders chowed chowing chows christens chromed chromes
chroming chronics chubbier chubbiest chucked chucking chuckled chuckles chuckling chucks chugged
chugging chugs chummed chummier chummiest chummily chumming chummy chumped chumping chumps chums
chunked chunkier chunkiest chunkily chunking chunks chunky churched churches churching churchly
churchy churls churned churner churners churning churns chuted chutes chuting chutneys ciaos cicadas
ciders cigars cinched cinches cinching cindered cindering cinders cinemas cinnamons ciphered
ciphering ciphers circled circler circles circling circuited circuits circulars circuses cisterns
citadels cited cites citied cities citing citizenly citizens citruses citrussy citrusy civets civics
civilians civilized civilizes civilly clacked clackers clacking clacks cladding clads claimed
claimer claimers claiming claims clambered clambers clammed clammier clammiest clammily clamming
clammy clamored clamoring clamors clamped clamper clamping clamps clams clanged clanger clangers
clanging clangs clanked clanking clanks clans clapped clapper clappers clapping claps clareted
clareting clarets clarified clarifies clarinets clarities clashed clasher clashes clashing clasped
clasper clasping clasps classed classer classes classics classier classiest classily classing classy
clattered clatters clauses clawed clawer clawing claws clayed claying clays cleaned cleaner cleaners
cleanest cleaning cleanings cleanly cleans cleansed cleanses
cleansing cleared clearer clearest clearing clearings
clearly clears cleated cleating cleats cleaved cleaver cleavers cleaves cleaving clefs clefted
clefting clefts clemently clenched clenches clenching clergies clerics clerked clerking clerkly
clerks cleverer cleverest cleverly cliched cliches clicked clicker clickers clicking clicks clients
cliffs climates climaxed climaxes climaxing climbed climber climbers climbing climbs climes clinched
clincher clinchers clinches clinching clinger clingers clingier clingiest clinging clings clingy
clinics clinked clinker clinkers clinking clinks clipped
clipper clippers clipping clippings clips cliqued
cliques cliquing cloaked cloaking cloaks clobbered clobbers cloches clocked clocker clockers
clocking clocks clodded clodding clods clogged clogging clogs cloisters clomped clomping clomps
cloned cloner cloners clones cloning clopped clopping clops closed closely closer closers closes
closest closeted closeting closets closing closings
closured closures closuring clothed clothes clothing
cloths clots clotted clotting clouded cloudier cloudiest cloudily clouding clouds cloudy clouted
clouting clouts clovers cloves clowned clowning clowns cloyed cloying cloys clubbed clubber clubbers
clubbing clubs clucked clucking clucks clued clues cluing clumped clumpier clumpiest clumping clumps
clumpy clumsier clumsiest clumsily clunked clunker clunkers clunkier clunkiest clunkily clunking
clunks clunky clustered clusters clutched clutches clutching cluttered clutters coached coacher
coaches coaching coaled coaler coaling coals coarsely coarser coarsest coastally coasted coaster
coasters coasting coasts coated coater coaters coating
coatings coats coaxed coaxer coaxers coaxes coaxing
cobbed cobber cobbers cobbing cobbled cobbler cobblers cobbles cobbling cobras cobs cobwebbed
cobwebby cobwebs cockatoos cockier cockiest cockily cockled cockles cockling cockneys cockpits
cocktails cocoas coconuts cocooned cocooning cocoons codas codded codding coddled coddler coddles
coddling coded coder coders codes codfishes codified
codifier codifiers codifies codifying coding codings
cods coerced coercer coercers coerces coercing coexisted coexists coffees coffered coffering coffers
coffin coffined coffining coffins cogently cogged cogging cognacs cogs cogwheels cohorts coifs
coiled coiling coils coincided coincides coined coiner coiners coining coins coked cokes coking
colanders colas colder coldest coldly colds coleslaws colics collaged collages collaging collapsed
collapses collared collaring collars collated collates collating collected collects colleges
collided collides colliding collied collier colliers collies colonels colonies colons colored
coloring colorings colors coloured colourer colourers colouring
colours colter colts columned columns comas
combated combating combats combatted combed comber combers combined combines combing combining
combos combs comebacks comedians comedies comelier comeliest
comely comer comers comes comets comfier comfiest
comforted comforts comically comics coming comings
commanded commands commas commenced commences commended
commends commented comments commerced commerces commits committed committer commoner commoners
commonest commonly commons communed communes communing commuted commutes commuting compacted
compactly compacts companied companies compared compares comparing compassed compasses compelled
compels competed competes competing compiled compiles compiling complains completed completes
complexed complexes complexly complied complier compliers complies complying composed composes
composing composted composts compounds comprised comprises computed computes computing comradely
comrades concavely concaves concealed conceals conceded concedes conceding conceited conceits
conceived conceives concepts concerned concerns concerted concerts conched conching conchs concisely
concluded concludes concocted concocts concreted concretes concurred concurs condemned condemns
condensed condenses condoned condones condoning condors condos conducted conducts conduits coned
cones conferred conferrer confers confessed confesses confided confides confiding confined confines
confining confirmed confirms conflicts conformed conforms confounds confronts confused confuses
confusing congaed congaing congas congealed congeals conically conicals conics conifers coning
conjured conjures conjuring conked conker conkers conking conks connected connects conned conner
conning connived connives conniving conquered conquers conquests cons consented consents conserved
conserves considers consisted consists consoled consoles consoling conspired conspires constants
consuls consulted consults consumed consumes consuming contacted contacts contained contains
contempts contended contends contented contently contents contested contests contexted contexts
continued continues contorted contorts contoured contours contracts contrasts contrived contrives
controls convened convenes convening convents converged converges conversed converses converted
converts convexly conveyed conveying conveys convicted convicts convinced convinces convoyed
convoying convoys cony cooed cooing cookbooks cooked cooker cookeries cookers cookies cooking
cookouts cooks cookwares cooled cooler coolers coolest cooling coolly cools cooped cooper coopers
cooping coops coos coots coped coper copes copied copier copiers copies coping copiously copped
coppered coppering coppers coppery copping cops copsed copses copsing copybooks copycats copying
corals corded corder cordially cordials cording cordoned cordoning cordons cords corduroys cored
corer corers cores corgis coring corked corker corkers corkier corkiest corking corks corky corms
corncobs corneas corned cornered cornering corners cornets corniced cornices cornicing cornier
corniest cornily corning corns corny coronas coroneted coronets corporals corps corpse corpses
corralled corrals corrected correctly corrects corridors corroded corrodes corroding corrupted
corruptly corrupts corsages corseted corseting corsets cosier cosiest cosily cosmetics cosmoses
costed costing costlier costliest costly costs costumed
costumes costuming cots cottaged cottages cottaging cotted
cotter cotters cottoned cottoning cottons cottony couched couches couching cougars coughed cougher
coughing coughs councils counseled counsels counted countered counters counties counting countries
counts couped coupes coupled coupler couplers couples
couplets coupling couplings coupons coups courages
couriered couriers coursed courser coursers courses
coursing courted courter courters courting courtlier
courtly courts cousinly cousins coved covens covered
coverer covering coverings coverlets covers covertly
coverts coves coveted coveter coveting covets coveys coving cowardly cowards cowbells cowboys cowed
cowered cowering cowers cowgirls cowhands cowhided cowhides cowhiding cowing cowled cowling cowls
coworkers cowpokes cows cowslips coxswains coyed coyer coyest coying coyly coyotes coys cozier
cozies coziest cozily crabbed crabber crabbers crabbier crabbiest crabbily crabbing crabby crabs
cracked cracker crackers cracking crackled crackles crackling crackly crackpots cracks cradled
cradler cradles cradling crafted crafter craftier craftiest craftily crafting crafts crafty craggier
craggiest craggy crags crammed crammer crammers cramming cramped cramper cramping cramps crams
craned cranes craning craniums cranked cranker crankest crankier crankiest crankily cranking cranks
cranky crannied crannies crannying crashed crasher crashers crashes crashing crasser crassest
crassly crated cratered cratering craters crates crating cravats cravatted craved cravened cravening
cravenly cravens craver craves craving cravings crawled
crawler crawlers crawlier crawliest crawling crawls
crawly craws crayons crazed crazes crazier crazies craziest crazily crazing creaked creakier
creakiest creakily creaking creaks creaky creamed creamer creamers creamier creamiest creamily
creaming creams creamy creased creaser creases creasing created creates creating creations creatives
creators creatures credibly credited crediting credits credos creeds creeks creeled creeling creels
creeper creepers creepier creepiest creepily creeping creeps creepy creped crepes creping crescents
cresses crested cresting crests crevices crewed crewing crews cribbed cribber cribbers cribbing
cribs cricked cricketed crickets cricking cricks cried crier criers cries crime crimed crimes
criminals criming crimped crimper crimping crimps crimsoned crimsons cringed cringer cringes
cringing crinkled crinkles crinklier crinkling crinkly
crisped crisper crispest crispier crispiest crisping
crisply crisps crispy critics critiqued critiques critters croaked croaker croakers croakier
croakiest croakily croaking croaks croaky crocheted crochets crocked crocker crocking crocks
crocuses crofter crofters crofting crofts crones cronies crooked crooking crooks crooned crooner
crooners crooning croons cropped cropper croppers cropping crops croqueted croquets crossbows
crossed crosser crossers crosses crossest crossing
crossings crossly crouched crouches crouching crouped
croupier croupiest crouping croups croupy croutons crowbars crowded crowding crowds crowed crowing
crowned crowner crowning crownings crowns crows crucially
crucibles crucifix crud crudded cruddier cruddiest
crudding cruddy crudely cruder crudes crudest cruds cruel crueler cruelest cruelly cruels cruelties
cruelty cruets cruised cruiser cruisers cruises cruising crumbed crumbier crumbiest crumbing
crumbled crumbles crumblier crumbling crumbly crumbs crumby crummier
crummiest crummy crumpets crumpled crumples crumpling crunched
cruncher crunchers crunches crunchier crunching crunchy
crusaded crusades crusading crushed crusher crushers
crushes crushing crusted crustier crustiest crustily crusting crusts crusty crutched crutches
crutching cruxes crybaby crying crypts crystals cubbed
cubbing cubed cuber cubers cubes cubicles cubics
cubing cubits cubs cuckooed cuckooing cuckoos cucumbers cuddled cuddles cuddlier cuddliest cuddling
cuddly cudgeled cudgeling cudgelled cudgels cued cueing cues cuffed cuffing cuffs cuing cuisines
culled culler culling culls culprits cults cultured cultures culturing culverts cumins cunningly
cunnings cupboards cupcakes cupfuls cupids cupolaed cupolaing cupolas cupped cupping cups curated
curates curating curators curbed curbing curbs curded curding curdled curdles curdling curds cured
curer curers cures curfews curing curios curiously curled curler curlers curlews curlier curliest
curling curls curly currants currently currents curried curries currying cursed curses cursing
cursively cursives cursored cursoring cursors cursory curtailed curtails curtained curtains curter
curtest curtly curtsied curtsies curtsying curved curves
curvier curviest curving curvy cushier cushiest cushioned
cushions cushy cusped cusps cuss cussed cusser
cusses cussing custards custodies customers customs cutely
cuter cutes cutest cuticles cutlasses cutleries cutlets
cutoffs cutouts cuts cutter cutters cutting cuttings
cyans cycled cycler cycles cycling cyclists cyclones cygnets cylinders cymbals cynically cynics
cypresses cysts czars
dabbed dabber dabbers dabbest dabbing dabbled dabbler
dabblers dabbles dabbling dabblings dabs daddies dadoes
dados dads daffodils dafter daftest daftly daggered daggering daggers dahlias dailies daintier
dainties daintiest daintily dairies dairying daises daisies dales dallied dallier dalliers dallies
dallying damaged damager damagers damages damaging damasked damasking damasks dames dammed damming
damped dampened dampener dampeners dampening dampens damper dampers dampest damping damply damps
dams damsels damsons danced dancer dancers dances dancing dandier dandies dandiest dandily dangered
dangering dangers dangled dangler danglers dangles dangling danker dankest dankly dapperer dapperest
dapperly dappled dapples dappling dared darer darers dares daring darked darkened darkener darkeners
darkening darkens darker darkest darking darkly darks darlings darned darner darners darning darns
darted darter darters darting darts dashed dasher dashers dashes dashing databased databases dated
dater daters dates dating daubed dauber daubers daubing daubs daughters daunted daunting daunts
dawdled dawdler dawdlers dawdles dawdling dawned dawning dawns daybreaks daydreams daylights days
daytimes dazed dazes dazing dazzled dazzler dazzlers dazzles dazzling deaconed deaconing deacons
dead deadened deadener deadeners deadening deadens deader
deadest deadlier deadliest deadlined deadlines deadlocks
deadly deafened deafening deafens deafer deafest deafly
dealer dealers dealing dealings deals deaned deaning
deans dearer dearest dearly dears dearths deary death deathly deaths debacles debarred debarring
debars debated debater debaters debates debating debited debiting debits debriefed debriefs debtors
debts debugged debugger debuggers debugging debugs debunked debunker debunkers debunking debunks
debuted debuting debuts decades decafs decals decamped decamping decamps decanted decanter decanters
decanting decants decayed decayer decaying decays deceits deceived deceives deceiving decencies
decently decibels decided decider deciders decides deciding decimally decimals deciphers decisions
decked decker deckers deckhands decking decks declared declares declaring declined declines
declining decoded decoder decoders decodes decoding decorated decorates decors decorums decoyed
decoyer decoying decoys decreased decreases decreed decreeing decrees decried decrier decriers
decries decrying dedicated dedicates deduced deducer deduces deducing deducted deducting deducts
deeded deeding deeds deemed deeming deems deepened deepening deepens deeper deepest deeply deeps
defaced defacer defacers defaces defacing defamed defamer defamers defames defaming defaulted
defaults defeated defeater defeaters defeating defeats defected defecting defects defenced defences
defencing defended defender defenders defending defends defensed defenses defensing deferred
deferrer deferrers deferring defers defiances defiantly deficits defied defier defiers defies
defiled defiler defilers defiles defiling defined definer definers defines defining deflated
deflates deflating deflected deflects deformed deformer deformers deforming deforms defrauded
defrauds defrosted defrosts defter deftest deftly defuncts defused defuses defusing defying degreed
degrees deigned deigning deigns deities dejected dejecting dejects delayed delayer delayers delaying
delays delegated delegates deleted deleter deletes deleting delicates delighted delights delis
delivered delivers dells deltas deluded deluder deludes deluding deluged deluges deluging delved
delver delvers delves delving demanded demander demanding demands demeaned demeaning demeans demised
demises demising demoed demoing demon demons demos demoted demotes demoting demurely demurer
demurest demurred demurrer demurrers demurring demurs denials denied denier deniers denies denims
denizened denizens denned denning denoted denoter denotes denoting denounced denounces dens densely
denser densest densities dentally dentals dented denting dentists dents dentures denying departed
departing departs depended depending depends depicted depicter depicting depicts depleted depletes
depleting deplored deplores deploring deployed deploying deploys deported deporter deporters
deporting deports deposed deposer deposers deposes deposing deposited deposits depots depressed
depresses deprived deprives depriving depths deputies derailed derailing derails derbies derided
derider deriders derides deriding derived derives deriving derricked derricks descended descends
descented descents described describes deserted deserter deserters deserting deserts deserved
deserves deserving designed designer designers designing designs desired desirer desirers desires
desiring desisted desisting desists desks desktops desolated desolates despaired despairs despised
despises despising despots desserts destinies destroyed destroys detached detacher detachers
detaches detaching detailed detailing details detained detainer detainers detaining detains detected
detecting detects deterers deterred deterring deters detested detester detesters detesting detests
detoured detouring detours detoxed detoxes detoxing detracted detracts deuced deuces deucing
developed develops deviated deviates deviating devices deviled deviling devilled devilling devils
deviously devised deviser devisers devises devising devoted devotes devoting devotions devoured
devourer devourers devouring devours devouter devoutest devoutly dewdrops dewed dewier dewiest
dewing dews dewy dhows diademed diademing diadems diagnosed diagnoses diagonals diagrams dialects
dialed dialing dialogues dials diameters diamonded diamonds diapered diapering diapers diaries diced
dicer dices dicier diciest dicing dictated dictates dictating
dictions died dies dieseled dieseling diesels dieted
dieter dieters dieting diets differed differer differers differing differs diffused diffusely
diffuses diffusing digested digester digesting digests digger diggers digging digitally digitals
digits dignified dignifies dignities digressed digresses digs diked diker diking dilated dilates
dilating dilemmas dills dilly diluted dilutely diluter dilutes diluting dimer dimers dimes dimly
dimmed dimmer dimmers dimmest dimming dimpled dimples dimplier dimpliest dimpling dimply dims dined
diner diners dines dinged dinghies dingier dingies dingiest dingily dinging dingoes dingos dings
dining dinkier dinkies dinkiest dinnered dinnering dinners dinosaurs dinted dinting dints diodes
diplomaed diplomas diplomats dipped dipper dippers dippier dippiest dipping dippy dips directed
directer directest directing directly directors directs direly direr direst dirged dirges dirging
dirks dirtier dirtiest dirtily dirts dirty disabled disables disabling disagreed disagrees disarmed
disarmer disarmers disarming disarms disarrays disasters disbanded disbands discarded discards
discerned discerns discipled disciples disclosed discloses discoed discoing discorded discords
discos discounts discovers discs discussed discusses disdained disdains diseased diseases diseasing
disgraced disgraces disguised disguises disgusted disgusts dished dishes dishier dishiest dishing
dishy disks disliked dislikes disliking dislodged dislodges dismally dismayed dismaying dismays
dismissed dismisses disobeyed disobeys disorders disowned disowning disowns dispelled dispels
dispensed dispenses dispersed disperses displayed displays disposed disposes disposing disputed
disputes disputing disquiets disrupted disrupts dissected dissects dissented dissents dissolved
dissolves distanced distances distantly distilled distills distorted distorts distracts districts
disturbed disturbs disused disuses disusing ditched ditcher ditches ditching dithered ditherer
ditherers dithering dithers ditties dittoed dittoing dittos divans divas dived diver diverged
diverges diverging divers diversely diverted diverting diverts dives divested divesting divests
divided dividends divider dividers divides dividing divined divinely diviner diviners divines
divinest diving divining divisions divorce divorced divorces divorcing divots divulged divulges
divulging dizzied dizzier dizzies dizziest dizzily dizzying docilely docked docker dockers docketed
docketing dockets docking docks dockyards doctored doctoring doctors doctrines documents doddered
doddering dodders doddery dodged dodger dodgers dodges dodgier dodgiest dodging dodgy dodos doer
doers doest doffed doffing doffs doges dogfishes dogged doggier doggiest dogging doggy doghouses
dogmas dogs dogwoods doilies doings doled dolefully doles doling dollars dolled dolling dolloped
dolloping dollops dolls dolly dolphins dolts domains domed domes domestics dominants dominated
dominates doming dominoes donated donates donating donations donkeys donned donning donors dons
donuts doodled doodler doodlers doodles doodling doomed doomier doomiest doomily dooming dooms doomy
doorbells doored dooring doorknobs doormats doors doorsteps doorways
dope doped doper dopers dopes dopey dopier dopiest
doping dories dorkier dorkiest dormants dormer dormers dorms dorsally dorsals dosages dosed doses
dosing dossiers doted doter doters dotes doting dots dotted dottier dottiest dottily dotting dotty
doubled doubler doublers doubles doubling doubly doubted doubter doubters doubting doubts doughier
doughiest doughnuts doughs doughy dourer dourest dourly doused douser douses dousing doves dovetails
dowdier dowdies dowdiest dowdily doweled doweling dowelled dowelling dowels downcasts downed downer
downers downfalls downhills downier downiest downing downloads downpours downs downwards downy
dowries dowsed dowser dowsers dowses dowsing dozed dozens dozer dozers dozes dozier doziest dozily
dozing dozy drabber drabbest drably drabs drafted drafter drafters draftier draftiest draftily
drafting drafts drafty dragged dragger draggier draggiest dragging draggy dragons drags drained
drainer drainers draining drains drakes dramas dramatics drams draped draper draperies drapers
drapes draping drats dratted dratting draughts drawbacks
drawer drawers drawing drawings drawled drawler
drawling drawls draws drayed draying drays dreaded dreader dreadfuls dreading dreads dreamed dreamer
dreamers dreamier dreamiest dreamily dreaming dreams dreamy drearier dreariest drearily dredged
dredger dredgers dredges dredging drenched drencher drenches drenching dressed dresser dressers
dresses dressier dressiest dressing dressings dressy dribbled
dribbles dribbling dribbly dried drier driers
dries driest drifted drifter drifters drifting drifts
drilled driller drillers drilling drillings drills drily
drinker drinkers drinking drinks dripped drippier drippiest
dripping drippings drippy drips driveled driveler
drivelers driveling drivelled driveller drivels driver drivers drives driveways driving drizzled
drizzles drizzling drizzly droller drollest drolls drolly droned droner drones droning drooled
drooler droolers drooling drools drooped droopier droopiest drooping droops droopy droplets dropped
dropper droppers dropping droppings drops drosses droughts
droved drover drovers droves droving drowned
drowner drowning drownings drowns drowsed drowses drowsier
drowsiest drowsily drowsing drowsy drubbed drubber
drubbers drubbing drubbings drubs drudged drudger drudges
drudging drug drugged druggier druggiest drugging
druggy drugs druids drummed drummer drummers drumming drums drunk drunker drunkest drunkly drunks
dryads dryest drying dryly dually duals dubbed
dubber dubbers dubbing dubiously dubs ducats duchesses
duchies ducked ducker duckier duckiest ducking ducklings ducks duckweeds ducky ducted ducting ducts
duded dudes duding duds dueled dueler duelers dueling duels dues duets dugouts dukedoms dukes
dulcetly dulcets dulled duller dullest dulling dulls dully dumb dumbbells dumbed dumber dumbest
dumbing dumbly dummied dummies dummying dumped dumper dumpers dumpier dumpiest dumping dumplings
dumps dumpy dunces dunes dung dunged dungeoned dungeons dunging dungs dunked dunker dunking dunks
duped duper dupers dupes duping duplexed duplexer duplexes duplexing durables durably durations
duresses dusked duskier duskiest dusking dusks dusky dustbins dusted duster dusters dustier dustiest
dustily dusting dustings dustpans dusts dusty duties
dutifully duvets dwarfed dwarfing dwarfs dweller
dwellers dwelling dwellings dwells dwindled dwindles dwindling
dyed dyeing dyer dyers dyes dying dynamics
dynamited dynamites dynamos dynasties
eagerer eagerest eagerly eagled eagles eaglets eagling earaches eardrums eared earfuls earlier
earlies earliest earlobes earls earmarked earmarks earmuffs earned earner earners earnestly earnests
earning earnings earns earphones earplugs earrings ears
earthed earthier earthiest earthing earthlier earthly earths
earthy earwigged earwigs eased easels easer eases easier easies easiest easily easing easting
eastwards eater eateries eaters eating eats ebbed ebbing ebbs ebonies echoed echoer echoers echoes
echoing echos eclairs eclipsed eclipses eclipsing ecologies economics economies ecstasies eddied
eddies eddying edged edger edgers edges edgier edgiest
edgily edging edgings edgy edibles edicts edifices
edified edifier edifiers edifies edifying edited editing editions editors edits educated educates
educating eels eely eerier eeriest eerily effaced effacer effaces effacing effected effecting
effects effigies efforts eggcups egged egger egging eggnogs eggplants eggs eggshells egos egrets
eiders eighteens eighths eighties eights ejected ejecting ejects elans elapsed elapses elapsing
elastics elated elater elates elating elations elbowed elbowing elbows elderly elders elected
electing elections electrics electrons elects elegances elegantly elegies elements elephants
elevated elevates elevating elevators elevens elevenths elfins elicited eliciting elicits eligibles
eligibly elites elixirs elks ellipses elms eloped eloper elopes eloping eluded eludes eluding
elusively emailed emailing emails emanated emanates emanating embalmed embalmer embalmers embalming
embalms embargoed embargoes embarked embarking embarks embassies embedded embedder embedding embeds
embers embezzled embezzles emblazons emblems embodied embodier embodies embodying embossed embosser
embossers embosses embossing embraced embraces embracing embryos emceed emceeing emcees emeralds
emerged emerges emerging emeries emigrated emigrates eminently emirs emits emitted emitter emitters
emitting emoji emoted emotes emoting emotions empathies emperors empires employed employees employer
employers employing employs empowered empowers empresses emptied emptier empties emptiest emptily
emptying emulated emulates emulating emus enabled enabler enablers enables enabling enacted enacting
enacts enameled enameler enamelers enameling enamelled enameller enamels encamped encamping encamps
encased encases encasing enchanted enchants encircled encircles enclaves enclosed encloses enclosing
encoded encoder encoders encodes encoding encored encores encoring encrypted encrypts endangers
endeared endearing endears endeavors ended ender enders
ending endings endives endlessly endorsed endorses
endorsing endowed endowing endows ends endured endures enduring enemies energies energized energizes
enfolded enfolding enfolds enforced enforces enforcing engaged engages engaging engined engineers
engines engraved engraves engraving engrossed engrosses engulfed engulfing engulfs enhanced enhances
enhancing enigmas enjoyably enjoyed enjoying enjoys enlarged enlarges enlarging enlisted enlister
enlisting enlists enlivened enlivens enmities ennuis enquired enquires enquiries enquiring enraged
enrages enraging enriched enricher enriches enriching enrolled enroller enrollers enrolling enrolls
ensembles ensigns ensnared ensnares ensnaring ensued ensues ensuing ensured ensurer ensurers ensures
ensuring entailed entailer entailers entailing entails entangled entangles entered enterer enterers
entering enters enthralls enthused enthuses enthusing enticed enticer enticers entices enticing
entirely entires entities entitled entitles entitling entombed entombing entombs entranced entrances
entrants entrapped entraps entreated entreats entrees entries entrusted entrusts entwined entwines
entwining enveloped envelopes envelops envied envier enviers envies enviously envoys envying enzymes
epees epics epilogued epilogues episodes epitaphs epochs epoxied epoxies epoxying equaled equaling
equalized equalizes equalled equalling equally equals equated equates equating equations equators
equines equinoxes equipped equipping equips equities eras erased eraser erasers erases erasing
erected erecter erecting erectly erects ermined ermines eroded erodes eroding erosions errands
errantly errants erratics erred erring errors errs erupted erupting erupts escalated escalates
escapades escaped escaper escapes escaping eschewed eschewing eschews escorted escorting escorts
espied espies espressos espying esquires essayed essayer essayers essaying essays essences estates
esteemed esteeming esteems estimated estimates estuaries
etched etcher etchers etches etching etchings
eternally eternals ethers ethically ethicals ethics ethnics ethoses etudes eulogies euphorias
eurekas euros evacuated evacuates evaded evader evaders evades evading evaluated evaluates evasions
evasively evened evener evenest evenings evenly evens eventing events eves evicted evicting evicts
evidenced evidences evidently evidents evil eviler evilest eviller evillest evilly evils evoked
evokes evoking evolved evolves evolving ewers ewes exacted exacter exactest exacting exactly exacts
exalted exalter exalters exalting exalts examined examines examining exampled examples exampling
exams excavated excavates exceeded exceeder exceeding exceeds excelled excelling excels excepted
excepting excepts excerpted excerpts excessed excesses excessing exchanged exchanges excised excises
excising excited exciter exciters excites exciting exclaimed exclaims excluded excludes excluding
excused excuser excusers excuses excusing executed executes executing exempted exempting exempts
exercised exercises exerted exerting exerts exhaled exhales exhaling exhausted exhausts exhibited
exhibits exhorted exhorter exhorting exhorts exhumed exhumer exhumes exhuming exiled exiles exiling
existed existing exists exited exiting exits exoduses exotics expanded expander expanders expanding
expands expansed expanses expansing expected expecting expects expedited expedites expelled expeller
expellers expelling expels expended expender expending expends expensed expenses expensing experted
experting expertly experts expired expires expiries expiring explained explains exploded explodes
exploding exploited exploits explored explores exploring exported exporter exporters exporting
exports expos exposed exposer exposers exposes exposing exposures expounded expounds expressed
expresses expressly expunged expunges expunging extended extender extenders extending extends
extents exteriors externals extincted extincts extolled extoller extolling extols extorted extorter
extorting extorts extracted extracts extras extremely extremes extruded extrudes extruding exuded
exudes exuding exulted exulting exults eyeballed eyeballs eyebrows eyed eyefuls eyeing eyelashes
eyeleted eyeleting eyelets eyelids eyepieces eyer eyers eyes eyesights eyesores
fabled fabler fables fabling fabrics facades faced facer faces faceted faceting facets facially
facials facilely facing facings factions factly factored factories factoring factors facts factually
faculties faddy faded fader faders fades fading fads
failed failing failings fails failures fainted fainter
fainters faintest fainting faintly faints faired fairer fairest fairies fairing fairly fairs
fairways faithed faithfuls faithing faiths faked faker fakers fakes faking falconer falconers
falcons fallacies faller fallers falling fallouts fallowed fallowing fallows falls falsely falser
falsest falsified falsifies faltered falterer falterers faltering falters famed fames familiars
families famines famously fanatics fancied fancier fanciers fancies fanciest fancily fancying
fanfares fanged fangs fanned fanning fans fantasied fantasies farces fared farer fares farewells
faring farmed farmer farmers farmhands farming farmlands farms farmyards farthings fashioned
fashions fasted fastened fastener fasteners fastening fastens faster fastest fasting fasts fatal
fatally fated fatefully fates fathered fathering fatherly fathers fathomed fathoming fathoms
fatigued fatigues fatiguing fating fatly fats fatted fattened fattener fatteners fattening fattens
fatter fattest fattier fattiest fatting fatty faucets faulted faultier faultiest faultily faulting
faults faulty faunas fauns favored favoring favorites favors favoured favourer favourers favouring
favours fawned fawner fawners fawning fawns faxed faxes faxing fazed fazes fazing fealties feared
fearfully fearing fears feasibly feasted feaster feasters feasting feasts feathered feathers feats
featured features featuring federally federals fedoras feebler feeblest feebly feedbacks feeder
feeders feeding feedings feeds feeing feeler feelers feeling
feelings feels feely fees feigned feigner feigners
feigning feigns feinted feinting feints feistier feistiest felinely felines felled feller fellers
fellest felling fellows fells felon felonies felons felony felted felting felts females feminines
femurs fenced fencer fencers fences fencing fencings
fended fender fenders fending fends fennels fens
fermented ferments fernier ferniest ferns ferny ferreted ferreter ferreters ferreting ferrets
ferried ferries ferrying fertilely fervently festered festering festers festivals festively
festooned festoons fests fetas fetched fetcher fetchers fetches fetching feted fetes feting fetlocks
fettered fettering fetters fettled fettles fettling feudally feuded feuding feuds fevered fevering
fevers fewer fewest fezzed fezzes fiancees fiances fiascoes fiascos fiats fibbed fibber fibbers
fibbing fibers fibred fibres fibs fickler ficklest fictions fiddled fiddler fiddlers fiddles
fiddlier fiddliest fiddling fiddly fidgeted fidgeting fidgets fidgety fiefs fielded fielder fielders
fielding fields fiends fiercely fiercer fiercest fierier fieriest fierily fiestas fifed fifer fifers
fifes fifing fifteens fifthly fifths fifties fiftieths figged figgier figgiest figging figgy fighter
fighters fighting fights figments figs figured figurer figurers figures figurines figuring filaments
filberts filched filches filching filed filer filers
files filially filigreed filigrees filing filings
filled filler fillers filleted filleting fillets fillies
filling fillings fills filmed filmier filmiest
filming films filmy filtered filterer filterers filtering filters filthier filthiest filthily filths
filthy finales finalized finalizes finals financed finances
financing finches finder finders finding findings
finds fined finely finer fineries fines finessed finesses finessing finest fingered fingerer
fingerers fingering fingers fining finished finisher finishers finishes finishing finitely finites
finned finnier finniest finning finny fins fireballs fireboxes fired fireflies firer firers fires
firesides firewalls fireworks firing firings firmed firmer
firmest firming firmly firms firs firstly firsts
firths fiscally fiscals fishbowls fished fisher fisheries fishers fishes fishhooks fishier fishiest
fishily fishing fishnets fishy fissioned fissions fissured fissures fissuring fisted fistfuls
fisting fists fitfully fitly fitnesses fits fitted
fitter fitters fittest fitting fittings fivers fives
fixated fixates fixating fixed fixer fixers fixes
fixing fixings fixtures fizzed fizzer fizzes fizzier
fizziest fizzing fizzled fizzles fizzling fizzy fjords flabbier flabbiest flabbily flabby flabs
flacked flacking flacks flagged flagging flagons flagpoles flags flagships flailed flailing flails
flairs flaked flaker flakers flakes flakier flakiest flaking flaks flaky flamed flamencos flamer
flamers flames flaming flamingos flamy flanged flanges flanging flanked flanker flankers flanking
flanks flanneled flannels flans flapjacks flapped flapper flappers flappier flappiest flapping
flappy flaps flared flares flaring flashed flasher flashers flashes flashest flashier flashiest
flashily flashing flashy flasks flatbeds flatly flats flatted flattened flattens flattered flatters
flattest flatting flaunted flaunter flaunting flaunts flaunty flavored flavoring flavors flavoured
flavours flawed flawing flaws flaxes flayed flayer flayers flaying flays fleas flecked flecker
flecking flecks fledged fledges fledging fleeced fleecer fleecers fleeces fleecier fleeciest
fleecing fleecy fleeing fleer flees fleeted fleeter fleetest fleeting fleetly fleets fleshed flesher
fleshes fleshier fleshiest fleshing fleshly fleshy flews flexed flexes flexibly flexing flicked
flickered flickers flicking flicks flied fliers flies
fliest flighted flightier flighting flights flighty
flimsier flimsies flimsiest flimsily flinched flincher flinches flinching flinger flinging flings
flinted flintier flintiest flinting flints flinty flipped flipper flippers flippest flipping flippy
flips flirted flirter flirtier flirtiest flirting flirts flirty
flits flitted flitter flitters flitting floated floater
floaters floatier floatiest floating floats floaty flocked flocking
flocks floes flogged flogger floggers flogging floggings
flogs flooded flooder flooding floodings floods floored
floorer flooring floorings floors flopped flopper floppier
floppiest floppily flopping floppy flops florally florals floras florets floridly florins florists
flossed flosses flossier flossiest flossing flossy flotillas flotsams flounced flounces flouncing
flounders floured flourier flouriest flouring flours floury flouted flouter flouters flouting flouts
flowed flowered flowering flowers flowery flowing flows flubbed flubbing flubs fluencies fluently
fluents flues fluffed fluffier fluffiest fluffing fluffs fluffy fluidly fluids fluked flukes flukier
flukiest fluking fluky flumed flumes fluming flummoxed flummoxes flunked flunker flunking flunks
flunky flurried flurries flurrying flushed flusher flushes flushest flushing flustered flusters
fluted flutes fluting fluttered flutters fluty fluxed fluxes fluxing flyers flying flyovers
flypapers flywheels foaled foaling foals foamed foamer foamier foamiest foaming foams foamy focally
focused focuser focuses focusing focussed focussing foddered foddering fodders foes fogged foggier
foggiest foggily fogging foghorns fogs foibles foiled foiling foils foisted foisting foists folded
folder folders folding folds foliaged foliages folioed folioing folios folklores folks folksier
folksiest folktales follies followed follower followers following follows fomented fomenter
fomenters fomenting foments fondants fonder fondest fondly fondues fonts foods fooled fooling
foolishly fools footages footballs footed footer
footers foothills footholds footing footings footnoted
footnotes footpaths foots footsteps footworks footy foraged forager foragers forages foraging
forayed forayer foraying forays forbids forced forcer forces forcing forded fording fords forearmed
forearms forebears forecasts foregoer foregoes foregoing foreheads foreignly forelocks fores
foresees forested forester foresters foresting forests foretells forewords forfeited forfeits forged
forger forgeries forgers forges forgets forging forgings
forgives forgiving forgoer forgoers forgoes forgoing
forked forker forkfuls forking forklifts forks forlornly formally formals formats formatted
formatter formed formerly formers forming forms formulas forsakes forsaking fortes forties fortified
fortifies forts fortuned fortunes fortuning forums forwarded forwardly forwards fossils fostered
fosterer fostering fosters fouled fouler foulest fouling foully fouls founded founder founders
founding foundries founds fountains founts fours fourteens fourthly fourths fowled fowler fowling
fowls foxed foxes foxgloves foxholes foxhounds foxier foxiest foxily foxing foxtrots foxy foyers
fracases fractals fractions fractured fractures fragilely fragments frailer frailest frailly frails
framed framer framers frames framing framings francs
franked franker frankest franking frankly franks
franticly frauds frayed fraying frays frazzled frazzles frazzling freaked freakier freakiest
freakily freaking freaks freaky freckled freckles freckling freckly freebies freed freedoms freeing
freely freer frees freest freeways freezer freezers freezes freezing freighted freights frenzied
frenzies frenzying frequents frescoed frescoes frescoing frescos freshened freshens fresher freshers
freshest freshly fretfully frets fretted fretting fretworks friarly friars friary frictions fridges
fried friended friending friendly friends fries friezed friezes friezing frigates frighted frightens
frighting frights frigidly frilled frillier frilliest frilling frills frilly fringed fringes
fringing frisked frisker friskier friskiest friskily frisking frisks frisky frittered fritters
frizzed frizzes frizzier frizziest frizzing frizzly frizzy frocked frocking frocks frogged frogging
frogs frolics fronded fronds fronted fronter frontiers fronting fronts frosted frostier frostiest
frostily frosting frostings frosts frosty frothed frothier
frothiest frothing froths frothy frowned frowner
frowning frowns frozenly frugally fruited fruitier fruitiest fruiting fruits fruity frumpier
frumpiest frumps frumpy frying fuchsias fudged fudges fudging fueled fueling fuels fugitives fugued
fugues fuguing fulcrums fulfilled fulfiller fulfills fulfils fullbacks fulled fuller fullers fullest
fulling fulls fumbled fumbler fumblers fumbles fumbling fumed fumes fumier fumiest fuming fumy
functions funded funder funders funding funds funeral funerals fungals funguses funked funkier
funkiest funking funks funky funneled funneling funnelled funnels funner funnest funnier funniest
funnily funny furies furiously furled furling furlongs furls furnaces furnished furnishes furors
furred furrier furriest furring furrowed furrowing furrows furry furs furthered furthers furtively
furzes fused fuses fusing fusions fussed fusser fusses fussier fussiest fussily fussing fussy
fustier fustiest fustily futilely futons futures fuzzed fuzzes fuzzier fuzziest fuzzily fuzzing
fuzzy
gabbled gabbler gabbles gabbling gabled gabler gables gabling gadflies gadgets gadgety gaffed gaffer
gaffers gaffes gaffing gaffs gagged gagger gaggers gagging gaggled gaggles gaggling gags gaieties
gained gainer gainers gaining gainly gains gaitered gaiters gaits galas galaxies gales gallanted
gallantly gallants galled galleons galleried galleries galleys galling gallons galloped galloper
gallopers galloping gallops galls gambits gambled gambler gamblers gambles gambling gamboled
gamboling gambolled gambols gamed gamely gamer gamers games gamest gamier gamiest gaming gammas
gamuts gamy gandered gandering ganders ganged ganger
ganging ganglier gangliest gangs gangsters gangways gannets
gantries gaped gaper gapers gapes gaping gapped gapping gaps garaged garages garaging garbed garbing
garbled garbler garbles garbling garbs gardened gardener gardeners gardenias gardening gardens
gargled gargles gargling gargoyled gargoyles garishly garlanded garlands garlics garmented garments
garnered garnering garners garnets garnished garnishes garrets garrisons gartered gartering garters
gases gashed gasher gashes gashest gashing gaskets gaslights gasped gasper gaspers gasping gasps
gassed gasser gassers gassier gassiest gassing gassy gated gates gateways gathered gatherer
gatherers gathering gathers gating gauchely gaucher gauchest gaudier gaudies gaudiest gaudily gauged
gauger gauges gauging gaunter gauntest gauntlets gauntly gauzed gauzes gauzier gauziest gauzing
gauzy gavelled gavelling gavels gawked gawker gawkier gawkiest gawkily gawking gawks gawky gawped
gawping gawps gayer gayest gazebos gazed gazelles gazer
gazers gazes gazetted gazettes gazetting gazing gearboxes
geared gearing gears geckoes geckos geeked geekier geekiest geeking geeks geeky gelatins gelled
gelling gels gemmed gemming gemmy gems gemstones gendered gendering genders generally generals
generated generates generics genes genetics genially genies geniuses genres genteelly gentled
gentler gentles gentlest gentling gently gentries gents genuinely geodes geologies geraniums gerbils
germs gestured gestures gesturing getaways gets getter
getters getting geysered geysering geysers ghastlier
gherkins ghosted ghosting ghostlier ghostly ghosts ghouls
giants gibbons gibed giber gibes gibing giddied
giddier giddies giddiest giddily giddying gifted gifting gifts gigabytes gigged gigging giggled
giggler gigglers giggles gigglier giggliest giggling giggly gigs gilded gilder gilders gilding gilds
gilled giller gilling gills gilts gimleted gimleting gimlets gimmicks gingered gingering gingerly
gingers gingery ginghams ginkgoes ginkgos ginned ginning gins ginsengs giraffes girded girder
girders girding girdled girdler girdles girdling girds
girlhoods girlier girliest girlishly girls girly girthed
girthing girths gists giveaways givens giver givers gives giving gizmos gizzards glacially glaciers
gladded gladdened gladdens gladder gladdest gladding gladdy glades gladly glads glamoured glamours
glanced glances glancing glanders glands glared glares glaring glassed glasses glassier glassiest
glassily glassing glassy glazed glazer glazers glazes
glaziers glazing glazings gleamed gleaming gleams
gleaned gleaner gleaners gleaning gleanings gleans gleefully
glees glens glibber glibbest glibly glided glider
gliders glides gliding glimmered glimmers glimpsed glimpses glimpsing glinted glinting glints
glistened glistens glitched glitches glitchier glitching
glitchy glittered glitters glitzed glitzes glitzier
glitziest glitzing glitzy gloated gloater gloating gloats globally globals globed globes globing
globs globules gloomed gloomier gloomiest gloomily glooming glooms gloomy gloried glories glorified
glorifies glorying glossed glosses glossier glossiest glossily glossing glossy gloved glover glovers
gloves gloving glowed glowered glowering glowers glowier glowiest glowing glows glowworms glowy
glucoses glued glueing gluer gluers glues gluing glumly glummer glummest glums glutens gluts glutted
glutting gluttons glyphs gnashed gnashes gnashing gnats gnawed gnawer gnawing gnaws gnomes gnus
goaded goading goads goaled goalies goalposts goals goateed goateeing goatees goats goaty gobbled
gobbler gobblers gobbles gobbling goblets goblins goddesses godlier godliest godsends godsons goers
goggled goggler gogglers goggles goggling goings goldener goldenest goldenly golder goldest golds
golfed golfer golfers golfing golfs gondolas goner goners gonged gonging gongs goodbyes gooder
gooders goodlier goodliest goodly goods goodwills goody goofed goofier
goofiest goofing goofs goofy gooier gooiest goons goopier
goopiest goopy goosed gooses goosing gophers gore gored gores gorged gorger gorges gorging gorier
goriest gorillas gorily goring gorses gory goshawks goshes goslings gospels gossamers gossiped
gossiper gossipers gossiping gossips gossipy gouged gouger gougers gouges gouging goulashes gourds
gourmets goutier goutiest gouts gouty governed governing governors governs gowned gowning gowns
grabbed grabber grabbers grabbier grabbiest grabbing grabby grabs graced graces gracing graded
grader graders grades gradients grading gradings grads
gradually graduals graduated graduates grafted grafter
grafters grafting grafts grails grained grainer grainier grainiest graining grains grainy grammars
grams granaries grander grandest grandeurs grandly grandmas grandpas grands grandsons granges
granites grannies grans granted granter granters granting grants granules grapes graphed graphics
graphing graphites graphs grappled grapples grappling grasped grasper grasping grasps grassed
grassers grasses grassier grassiest grassing grassy grated grater graters grates gratified gratifies
grating gratings graved graveled graveling gravelled gravelly
gravels gravely graver gravers graves gravest
gravies graving gravities grayed grayer grayest graying grays grazed grazer grazers grazes grazing
greased greaser greasers greases greasier greasiest greasily greasing greasy greater greatest
greatly greats grebes greedier greediest greedily greeds greedy greened greener greenest greening
greenly greens greeted greeter greeters greeting greetings
greets gremlins grenades greyed greyer greyest
greying greyly greys gridded griddled griddles griddling gridlocks grids griefed griefer griefers
griefing griefs grieved griever grievers grieves grieving griffins grilled griller grilles grilling
grills grimaced grimaces grimacing grimed grimes grimier grimiest griming grimly grimmer grimmest
grimy grinder grinders grinding grindings grinds grinned
grinner grinning grins griped griper gripers gripes
griping gripped gripper grippers gripping grips grislier grisliest gristles gristly grits gritted
gritter gritters grittier grittiest gritting gritty
grizzlier grizzlies groaned groaner groaners groaning
groans groceries grocers groggier groggiest groggily groggy groined groining groins grommeted
grommets groomed groomer groomers grooming grooms grooved grooves groovier grooviest groovily
grooving groovy grope groped gropes groping grossed grosser grosses grossest grossing grossly
grottoed grottoes grottos grouched grouches grouchier
grouching grouchy grounded grounder grounders grounding
grounds grouped grouper groupers grouping groupings groups
groused grouser grousers grouses grousing grouted
grouter grouting grouts groveled groveler grovelers groveling grovelled groveller grovels grover
grovers groves grower growers growing growled growler growlers growling growls grows growths grubbed
grubber grubbers grubbier grubbiest grubbily grubbing grubby grubs grudged grudger grudges grudging
grueling gruels gruffed gruffer gruffest gruffing gruffly gruffs grumbled grumbles grumbling
grumpier grumpiest grumpily grumps grumpy grunges grungier grungiest grungy grunted grunter grunting
grunts guarded guarder guarders guardians guarding guards guavas guessed guesser guessers guesses
guessing guested guesting guests guffawed guffawing guffaws guffs guidances guided guider guiders
guides guiding guilder guilders guilds guiltier guiltiest guiltily guilts guilty guineas guises
guitars gulches gulfs gulled gullets gullied gullies gulling gulls gullying gulped gulper gulpers
gulping gulps gumballs gumbos gumdrops gummed gummier gummiest gumming gummy gumptions gums gunkier
gunkiest gunks gunky gunned gunner gunners gunning gunny guns gunwales guppies gurgled gurgles
gurgling gurus gushed gusher gushers gushes gushier gushiest gushing gushy gusseted gusseting
gussets gusted gustier gustiest gustily gusting gusts gusty guts gutsier gutsiest gutted guttered
guttering gutters guttier guttiest gutting gutty guyed guyer guyers guying guys guzzled guzzler
guzzlers guzzles guzzling gymnasts gyms gypsums gyrated gyrates gyrating gyros
habitats habited habiting habits hacked hacker hackers hacking hackled hackler hackles hackling
hacks hacksawed hacksaws haddocks hafted hafting hafts haggardly haggises haggled haggler hagglers
haggles haggling hailed hailer hailers hailing hails haircuts hairdos haired hairier hairiest
hairpins hairs hairy hakes halcyons haled haler hales halest halfbacks halibuts haling hallmarks
hallowed hallowing hallows halls hallways haloed haloes haloing halos halted haltered haltering
halters halting halts halved halvers halving halyards hamlets hammed hammered hammerer hammerers
hammering hammers hammier hammiest hamming hammocks hammy hampered hampering hampers hams hamsters
handbags handballs handbooks handcuffs handed hander handers handfuls handicaps handier handiest
handily handing handled handler handlers handles handling handouts handrails hands handsaws
handworks hangared hangaring hangars hanged hanger hangers
hanging hangings hangs hankered hankerer hankering
hankers hanks hanky haplessly happened happening happens happier happiest harangued harangues
harassed harasser harassers harasses harassing harbored harboring harbors harboured harbours
hardbacks hardened hardener hardeners hardening hardens harder hardest hardier hardies hardiest
hardily hardly hards hardships hardwoods harebells hared hares haring harked harking harks harmed
harmer harmfully harming harmonics harmonies harms harnessed harnesses harped harper harpers harping
harpists harpooned harpoons harps harpy harried harrier harriers harries harrowed harrower harrowing
harrows harrying harsher harshest harshly harts harvested harvests hashed hasher hashes hashing
hasped hasping hasps hassled hassler hassles hassling hasted hastened hastener hastening hastens
hastes hastier hastiest hastily hasting hasty hatbands hatboxes hatched hatcher hatches hatcheted
hatchets hatching hatchings hatchways hate hated hateful
hatefully hater haters hates hating hatpins hatred
hatreds hats hatted hatter hatters hatting haughtier
haughtily hauled hauler haulers hauling hauls haunched
haunches haunching haunted haunter haunters haunting hauntings
haunts havens haver havers haves having havocs
hawked hawker hawkers hawking hawks hawsers hawthorns hayed hayer hayfields haying haylofts hayrides
hays haystacks haywires hazarded hazarding hazards hazed hazelnuts hazels hazer hazers hazes hazier
haziest hazily hazing hazings hazy headaches headbands
headed header headers headier headiest headily
heading headings headlamps headlands headlined headlines
heads headsets headways headwinds heady healed
healer healers healing healings heals healthier healths healthy
heaped heaping heaps hearer hearers hearing hearings hearkened
hearkens hears hearsays hearses hearted heartened heartens hearths heartier heartiest heartily
hearts hearty heated heater heaters heathens heathers heaths heating heats heaved heavenly heavens
heaver heavers heaves heavier heavies heaviest heavily heaving heckled heckler hecklers heckles
heckling hectares hectics hedged hedgehogs hedger hedgerows hedgers hedges hedging heeded heedfully
heeding heeds heeled heeler heelers heeling heels hefted heftier heftiest heftily hefting hefts
hefty heifers heightens heights heiresses heirlooms heirs heisted heisting heists hell helloed
helloing hellos hells helmed helmeted helmeting helmets helming helms helped helper helpers
helpfully helping helpings helps hemlines hemlocks hemmed
hemmer hemmers hemming hemps hems hennaed hennaing
hennas hens heralded heralding heralds herbals herbier herbiest herbs herby herded herder herders
herding herds heresies heretics heritages hermits heroes heroics heroines heroisms herons herrings
hesitated hesitates hewed hewer hewers hewing hews hexagons hexed hexer hexes hexing heydays
hiatuses hiccuped hiccuping hiccups hick hickories hicks hideaways hided hideously hideouts hider
hiders hides hiding hidings higher highers highest
highlands highly highs highways hijack hijacked hijacker
hijackers hijacking hijacks hiked hiker hikers hikes hiking hillier hilliest hilling hillocks hills
hillsides hilltops hilly hilted hilting hilts hindered hinderer hindering hinders hinds hinged
hinger hinges hinging hinted hinter hinters hinting hints hipped hipper hippest hippier hippiest
hipping hippos hippy hips hired hirer hirers hires hiring hissed hisser hisses hissing histories
hitched hitcher hitchers hitches hitching hits hitter hitters hitting hived hives hiving hoarded
hoarder hoarders hoarding hoards hoarier hoariest hoarsely hoarser hoarsest hoaxed hoaxer hoaxers
hoaxes hoaxing hobbies hobbled hobbler hobblers hobbles hobbling hobnobbed hobnobs hobos hocked
hockeys hocking hocks hoed hoeing hoer hoers hoes hogged hogger hogging hogs hogwashes hoisted
hoister hoisting hoists hokier hokiest holder holders holding
holdings holds holdups holed holes holidayed holidays holier
holies holiest holing hollered hollering hollerred hollers hollies hollowed hollower hollowest
hollowing hollowly hollows holograms holstered holsters homager
homages homed homelands homelier homeliest homely homer
homers homes homespuns hometowns homewards homeys homier homiest
homilies homing honed honer honers hones honester
honestest honesties honestly honeybees honeydews honeyed honeying honeys honing honked honker
honkers honking honks honored honorer honorers honoring honors honoured honourer honourers honouring
honours hooded hoodies hooding hoods hoodwinks hoody hoofed hoofer hoofers hoofing hoofs hooked
hooking hooks hookups hooky hooped hooper hooping hooplas hoops hoorays hooted hooting hoots hoped
hopefuls hoper hopes hoping hopped hopper hoppers hopping hops horded hordes hording horizons
hormones horned horner hornets horning hornpipes horns
horribles horribly horrider horridest horridly horrified
horrifies horrors horsed horsely horses horsier horsiest horsing horsy hosed hoses hosing hospitals
hostage hostages hosted hosteled hosteler hostelers hosteling hostelled hosteller hostels hostessed
hostesses hostilely hostiles hosting hostly hosts hotbeds hotcakes hotels hothoused hothouses hotly
hots hotted hotter hotters hottest hotting hotty hounded hounder hounding hounds hourly hours housed
houser houses housing housings hovels hovered hoverer
hovering hovers howled howler howlers howling howls
hubbubs hubby hubcaps hubrises hubs huddled huddler huddles huddling hued hues huffed huffier
huffiest huffily huffing huffs huffy hugely huger hugest hugged hugger hugging hugs hulaed hulaing
hulas hulked hulking hulks hulled huller hullers hulling hulls humanely humaner humanest humanly
humans humbled humbler humblers humbles humblest humbling
humbly humbugged humbugs humdrums humider humidest humidly
hummed hummer hummers humming hummocked hummocks hummuses humored humoring humors humoured humourer
humourers humouring humours humpbacks humps humpy hums humuses hunched hunches hunching hundreds
hungered hungering hungers hungrier hungriest hungrily hunkered hunkering hunkers hunkier hunkiest
hunks hunky hunted hunter hunters hunting hunts hurdled hurdler hurdlers hurdles hurdling hurled
hurler hurlers hurling hurls hurly hurrahed hurrahing hurrahs hurried hurrier hurries hurrying
hurter hurtfully hurting hurtled hurtles hurtling hurts husbanded husbandly husbands hushed hushes
hushing husked husker huskers huskier huskiest huskily husking husks husky hustled hustler hustlers
hustles hustling hutched hutches hutching huts hutted hutting hyacinths hybrids hydrants hydras
hydrated hydrates hydrating hyenas hygienes hymnals hymnbooks hymned hymning hymns hyped hypers
hypes hyphened hyphening hyphens hyping hypnotics hysterias
iambs ibexes ibises icebergs iceboxes icecaps iced ices
icicles icier iciest icily icing icings ickier
ickiest icons idealized idealizes ideally ideals ideas idioms idled idler idlers idles idlest idling
idolized idolizes idolizing idols idylls iffier iffiest igloos ignited igniter igniters ignites
igniting ignitions ignobly ignorants ignored ignorer ignores ignoring iguanas illegally illegals
illicitly illnesses ills illusions illy imaged imager imageries imagers images imagined imagines
imaging imagining imams imbibed imbiber imbibers imbibes imbibing imbued imbues imbuing imitated
imitates imitating immensely immersed immerses immersing immortals immunes impacted impacting
impacts impaired impairer impairing impairs impalas impaled impaler impales impaling imparted
imparting imparts impasses impeached impeaches imped impeded impeder impedes impeding impelled
impeller impellers impelling impels imper imperials impetuses imping impishly implanted implants
implied implies implored implores imploring implying imported importer importers importing imports
imposed imposer imposers imposes imposing impostors impounded impounds impressed impresses imprinted
imprints imprisons improved improves improving imps impulsed impulses impulsing impurely impurer
impurest inanely inaner inanes inanest inboxes incensed incenses incensing inched inches inching
inchworms incidents incisors incited inciter inciters incites inciting inclined inclines inclining
included includes including incomer incomers incomes incomings increased increases incurred
incurring incurs indented indenter indenting indents indexed indexer indexers indexes indexing
indicated indicates indigos indirects indoors induced inducer inducers induces inducing inducted
inducting inducts indulged indulges indulging ineptly inertias inertly inerts inexactly infamies
infants infected infecter infecting infects inferiors infernos inferred inferring infers infested
infester infesters infesting infests infields infinites infirmly inflamed inflames inflaming
inflated inflates inflating inflicted inflicts inflowing inflows influxes informed informer
informers informing informs infos infused infuser infusers infuses infusing ingested ingesting
ingests ingots inhabited inhabits inhaled inhaler inhalers inhales inhaling inherited inherits
inhibited inhibits initialed initially initials initiated initiates injected injecting injects
injured injurer injurers injures injuries injuring inkblots inked inker inkers inkier inkiest inking
inklings inkwells inky inlaying inlays inlets inmates innately inners innings innocents innovated
innovates inns inputs inputted inputting inquests inquired inquires inquiries inquiring inroads
insanely insaner insanest inscribed inscribes insects inserted inserter inserters inserting inserts
insets insetting insider insiders insides insights insignias insipidly insisted insisting insists
insolents insoles insomnias inspected inspects inspired inspires inspiring installed installs
instanced instances instantly instants insteps instilled instills instincts instructs insularly
insulars insulated insulates insulted insulter insulting insults insured insurer insurers insures
insuring intakes integers integrals intended intender intenders
intending intends intensely intenser intensest intently
intents interacts interests interims interiors internals interned interning interns interred
interring inters intervals intimated intimates intoned intoner intoners intones intoning intrigued
intrigues intros intruded intrudes intruding inured inures inuring invaded invader invaders invades
invading invalided invalidly invalids invasions invented inventers inventing inventors invents
inversely inverses inverted inverter inverters inverting inverts invested investing invests
invisibly invited inviter invites inviting invoiced invoices invoicing invoked invoker invokers
invokes invoking involved involves involving inwardly inwards ionized ionizer ionizers ionizes
ionizing ions iotas irately irater iratest irises irked irking irks irksomely ironed ironer ironers
ironies ironing irons ironworks irrigated irrigates irritated irritates islander islanders islands
isles islets isolated isolates isolating isotopes issued issuer issuers issues issuing isthmuses
italics itched itches itchier itchiest itchily itching itchy itemized itemizes itemizing items
iterated iterates iterating ivied ivies ivories
jabbed jabbered jabberer jabberers jabbering jabbers jabbing jabs jackals jackdaws jacked jacker
jackers jacketed jacketing jackets jacking jackpots jacks jaded jades jading jaggeder jaggedest
jaggedly jaguars jailbirds jailed jailer jailers jailing jails jalopies jambed jambing jamborees
jambs jammed jammer jammers jammier jammiest jamming jammy jams jangled jangler janglers jangles
jangling jangly janitors japed japes japing jarfuls jarred jarring jars jasmines jaspers jaundiced
jaundices jaunted jauntier jauntiest jauntily jaunting jaunts jaunty javelins jawboned jawbones
jawboning jawed jawing jaws jaybirds jays jaywalked jaywalks jazzed jazzes jazzier jazziest jazzing
jazzy jealously jeeps jeered jeerer jeering jeers jelled jellied jellies jelling jells jellying jerk
jerked jerker jerkier jerkiest jerkily jerking jerkins jerks jerky jerseys jested jester jesters
jesting jests jets jetsams jetted jetties jetting jettisons jeweled jeweler jewelers jeweling
jewelled jeweller jewellers jewelling jewelries jewels jibbed jibbing jibed jibes jibing jibs
jiffies jigged jiggered jiggering jiggers jiggery jigging jiggled jiggles jigglier jiggliest
jiggling jiggly jigs jigsawed jigsawing jigsaws jilted jilter jilting jilts jingled jingler jingles
jinglier jingliest jingling jingly jink jinked jinking jinks jinxed jinxes jinxing jitters jittery
jived jives jiving jobbed jobber jobbers jobbing jobs jock jockeyed jockeying jockeys jocks
jocularly joeys jogged jogger joggers jogging joggled joggler joggles joggling jogs joined joiner
joiners joining joins jointed jointer jointing jointly joints joisted joists joked joker jokers
jokes jokier jokiest jokily joking joky jollied jollier jollies jolliest jollily jollying jolted
jolter jolters jolting jolts jonquils joshed josher joshers joshes joshing jostled jostles jostling
jots jotted jotter jotters jotting jottings joules
journaled journals journeyed journeys jousted jouster
jousters jousting jousts jovially jowlier jowliest jowls jowly joyed joyfuller joyfully joying
joylessly joyously joyrides joyriding joys joysticks jubilees judged judger judges judging judgments
judos jugfuls jugged jugging juggled juggler jugglers juggles juggling jugs jugulars juiced juicer
juicers juices juicier juiciest juicily juicing juicy jujitsus jukeboxes juleps jumbled jumbles
jumbling jumbos jumped jumpers jumpier jumpiest jumpily jumping jumps jumpsuits jumpy junctions
junctures jungles juniors junipers junked junker junkers junketed junketing junkets junkier junkiest
junking junks junky junkyards juntas juried juries jurors jurying juster justest justices justified
justifies justly justs jutes juts jutted jutting juveniles
kales kangaroos karaokes karats karmas karting karts kayaks kazoos kebabs keeled keeler keeling
keels keened keener keenest keening keenly keens keeper keepers keeping keeps keepsakes kegged
kegging kegs kelped kelpers kelping kelps kelvins kenneled kenneling kennelled kennels kerbs
kerchiefs kernels kerosenes kestrels ketches ketchups kettles keyboards keyed keyer keyers keyholes
keying keynoted keynotes keynoting keypads keys keystones keywords khakis khans kickbacks kicked
kicker kickers kickier kickiest kicking kickoffs kicks kicky kidded kidder kidders kidding kidnap
kidnapped kidnapper kidnaps kidneys kids kill killed
killer killers killing killings killjoys kills kilned
kilning kilns kilobytes kilograms kilos kilowatts kilted kilts kimonos kinder kindest kindled
kindler kindles kindlier kindliest kindling kindly kindreds kinds kinetics kinfolks kingdoms kinged
kinging kinglier kingliest kingly kingpins kings kink kinked
kinking kinks kinships kiosks kippered kippering kippers
kismets kissed kisser kissers kisses kissing kitchens kited kiter kiters kites kiths kiting kits
kitsches kitschier kitschy kitted kittened kittening kittens
kitties kitting kiwis klutzes klutzier klutziest
klutzy knacker knackers knacks knapsacks knaveries knaves knavishly kneaded kneader kneaders
kneading kneads kneecaps kneed kneeing kneeled kneeler kneelers kneeling kneels knees knelled
knelling knells knifed knifes knifing knighted knighting knightly knights knits knitted knitter
knitters knitting knittings knobbier knobbiest knobby knobs
knocked knocker knockers knocking knockouts knocks
knolled knolling knolls knotholes knots knotted knottier knottiest knotting knotty knower knowing
knowns knows knuckled knuckles knuckling koalas kolas kookier kookiest kookily kooks kooky koshered
koshering koshers krills kumquats
labeled labeling labelled labeller labellers labelling labels labored laborer laborers laboring
labors laboured labourer labourers labouring labours labs
laced lacer laces lacier laciest lacing lacings
lacked lackeyed lackeying lackeys lacking lacks lacquered lacquers lacrosses lacy ladded laddered
laddering ladders ladding laded lades ladies lading ladled ladles ladling lads ladybirds ladybugs
lagers laggardly laggards lagged lagging lagoons lags lairds laired lairing lairs lakes lamas lambed
lamber lambing lambs lambskins lamed lamely lamented lamenting laments lamer lamers lames lamest
laming lamped lamper lamping lampooned lampoons lampposts lampreys lamps lanced lancer lancers
lances lancets lancing landed lander landers landfalls
landfills landing landings landlords landmarks lands
lanes languages languidly lanker lankest lankier lankiest lankly lanky lanterns lanyards lapdogs
lapels lapped lapping laps lapsed lapser lapses lapsing laptops lapwings larches larded larders
lardier lardiest larding lards lardy largely larger larges largest largos lariated lariating lariats
larked larker larkers larking larks larkspurs lasagnas
lasers lashed lasher lashes lashing lashings lasses
lassoed lassoer lassoing lassos lasted lasting lastly lasts latched latches latching latchkeys
lately latently latents later lateraled laterally laterals latest latexes lathed lathered latherer
lathering lathers lathery lathes lathing laths latitudes latterly lattes latticed lattices latticing
lauded lauder lauding lauds laughed laugher laughers laughing laughs laughters launched launcher
launchers launches launching laundered launders laundries laurelled laurels lavas lavenders lavished
lavisher lavishes lavishest lavishing lavishly lawfully lawlessly lawmakers lawns laws lawsuits
lawyered lawyering lawyerly lawyers laxer laxes laxest laxly layers laying layoffs layouts layovers
lays lazed lazes lazied lazier lazies laziest lazily lazing lazying leached leaches leaching leaded
leadenly leadens leader leaders leading leadings leads
leafed leafier leafiest leafing leafleted leaflets
leafs leafy leagued leaguer leaguers leagues leaguing leaked leaker leakers leakier leakiest leaking
leaks leaky leaned leaner leanest leaning leanings leanly
leans leaped leaper leapers leapfrogs leaping leaps
learned learner learners learning learnings learns leased
leaser leasers leases leashed leashes leashing
leasing leasts leathered leathers leaved leavened leavening
leavens leaver leavers leaving leavings lecterns
lectured lectures lecturing ledgers ledges leeched leeches leeching leeks leered leerier leeriest
leering leers leery leewards leeways lefter leftest leftovers lefts lefty legacies legalized
legalizes legally legals legends legged leggier leggiest
legging leggings leggy legibly legions legs legumes
legworks leisured leisurely leisures lemmings lemonades lemons lemony lemurs lender lenders lending
lends lengthens lengthier lengths lengthy leniently lenients
lensed lenser lensers lenses lensing lentils
leopards leotards lessened lessening lessens lesser lessoned lessoning lessons lethal lethally
lethals lets lettered letterer letterers lettering letters
letting lettings lettuces levees leveled leveler
levelers leveling levelled leveller levellers levellest levelling levelly levels leveraged leverages
levered levering levers levied levier leviers levies levitated levitates levities levying lexically
lexicons liaisons liars libeled libeler libelers libeling libelled libeller libellers libelling
libels liberally liberals liberated liberates liberties libraries licences licensed licenses
licensing lichened lichens licked licker licking licks licorices lidded lidding lidos lids lied
lieges liens lies lifeboats lifelines lifer lifers lifetimes lifeworks lifted lifter lifters lifting
liftoffs lifts ligaments lighted lightened lightens
lighter lighters lightest lighting lightings lightly
lights liked likelier likeliest likely likened likening likens liker
likes likest liking likings lilacs lilied lilies lilted
lilting lilts limbed limbered limbering limbers limboed limboing limbos limbs limed limericks limes
limier limiest liming limited limiter limiters limiting limits limned limning limns limos limped
limper limpest limpets limpidly limping limply limps limy linchpins lindens lineages linearly lined
linens liner liners lines lineups lingered lingerer lingerers lingering lingers lingoes linguists
lining linings linked linker linkers linking links linnets linoleums linseeds linted lintels lintier
lintiest linting lints linty lionesses lions lipped lippier lippiest lipping lippy lips lipsticks
liquefied liquefies liqueurs liquidly liquids liquored liquoring liquors lisped lisper lispers
lisping lisps listed listened listener listeners listening
listens listing listings lists litanies literally
literals liters lithely lither lithest litmuses litres littered litterer litterers littering litters
littler littles littlest lived livelier liveliest livelongs
lively livened livening livens livered liveried liveries
livering livers lives livest lividly living livings lizards
llamas loaded loader loaders loading loadings loads
loafed loafer loafers loafing loafs loamier loamiest loams loamy loaned loaner loaners loaning loans
loathed loather loathers loathes loathing loathings lobbed
lobber lobbers lobbied lobbies lobbing lobbying
lobed lobes lobs lobstered lobsters locales locally locals located locater locates locating
locations lochs locked locker lockers lockets locking lockjaws locks lockups locoer locoing locos
locusts lodes lodestars lodged lodger lodgers lodges
lodging lodgings lofted lofter loftier loftiest loftily
lofting lofts lofty logbooks logged logger loggers logging logically logicals logics logjams logos
logs loins loitered loiterer loiterers loitering loiters lolled
loller lolling lollipops lolls lolly lonelier loneliest
lonely loner loners lonesomes longbows longed longer
longest longhands longing longings longs looked looker
lookers looking lookouts looks loomed looming looms loonier looniest loons loony looped looper
loopholed loopholes loopier loopiest looping loops loopy loosed loosely loosened loosener looseners
loosening loosens looser looses loosest loosing looted looter looters looting loots loped loper
lopes loping lopped lopper loppers lopping lops lorded
lording lordlier lordliest lordly lords lordships lores lorries
loser losers loses losing losses lossier lossiest lossy lotions lots lotteries lotuses louder
loudest loudly lounged lounger loungers lounges lounging loused louses lousier lousiest lousily
lousing lousy louts louvered louvers lovably lovebirds loved
lovelier loveliest lovely lover lovers loves loving
lowbrows lowed lowered lowering lowers lowest lowing lowlands lowlier
lowliest lowly lows loyaler loyalest loyally loyalties lozenged
lozenges luaus lucider lucidest lucidly lucked luckier luckiest
luckily lucking lucks lucky lucres luffed luffing
luffs luger luges luggages lugged lugger luggers lugging lugs lullabied lullabies lulled lulling
lulls lulus lumbars lumbered lumberer lumberers lumbering lumbers lumens lummoxes lumped lumper
lumpier lumpiest lumping lumps lumpy lunacies lunars lunatics lunched luncheons luncher lunches
lunching lunged lunger lunges lunging lungs lupines lupins lurched lurcher lurchers lurches lurching
lured lurer lures luridly luring lurked lurker lurkers lurking lurks lusher lushes lushest lushly
lust lusted lustier lustiest lustily lusting lusts lusty luted lutes luting luxuries lyingly lymphs
lynxes lyres lyrically lyrics
macabrely macaronis macaroons macaws maced macer maces machetes machined machines machining machos
macing mackerels macros madams madcaps madded maddened maddening maddens madder madders maddest
madding madhouse madhouses madly madman madnesses madrigals mads maestros magazined magazines
magentas mages maggots maggoty magically magicians magics magmas magnates magnetics magnets
magnified magnifies magnolias magpies maidenly maidens maids mailbags mailboxes mailed mailer
mailers mailing mailings mails maim maimed maimer
maimers maiming maims mainlands mainly mains mainsails
mainstays maintains maizes majesties majored majoring majorly majors makeovers maker makers makes
makeups making makings maladies malaises malarias
males malices maligned maligner maligners maligning
malignly maligns mallards mallets mallows malls malted maltier maltiest malting malts malty mamas
mambas mamboed mamboing mambos mammals mammoths manacled manacles manacling managed manager managers
manages managing manatees mandarins mandated mandates mandating mandolins mandrakes maned manes
maneuvers manfully manged mangers manges mangier mangiest mangled mangler manglers mangles mangling
mangoes mangos mangroves mangy manholes manhoods maniacs manias manics manicured manicures manifests
manifolds manlier manliest manly mannas manned mannered
mannerly manners manning manors manpowers mans manses
mansions mantas mantels mantises mantled mantles mantling mantras manually manuals manured manurer
manurers manures manuring maples mapmakers mapped mapper
mappers mapping mappings maps maracas marathons
marauded marauder marauders marauding marauds marbled marbler marbles marbling marched marcher
marchers marches marching mares margined margining margins marigolds marimbas marinaded marinades
marinas mariner mariners marines maritally marjorams marked marker markers marketed marketer
marketers marketing markets marking markings marks markups
marled marling marlins marls marmots marooned
marooner marooning maroons marquees marquises marriages married marries marrows marrying marshaled
marshals marshes marshier marshiest marshy marted martens martially marting martins marts martyred
martyring martyrs marveled marveling marvelled marvels marzipans mascaraed mascaras mascots mashed
masher mashers mashes mashing masked masker maskers masking masks masoned masoning masonries masons
masquer masquers masques massaged massages massaging massed masses massing massively masted mastered
masteries mastering masterly masters mastheads mastiffs masting mastodons masts matadors matched
matcher matchers matches matching mated mater materials
maters mates maths matinees mating matings matronly
matrons mats matted mattered mattering matters mattes
matting mattings matured maturely maturer matures
maturest maturing maudlinly mauled mauler maulers mauling
maulings mauls mauves mavens mavericks mawkishly
maximally maximals maximized maximizes maxims maximumly maximums maybes maydays mayflies mayhems
mayors maypoles mazed mazer mazes mazier maziest mazily mazing mazurkas mazy meadows meads meagerly
mealier mealiest meals mealy meandered meanders meaner
meanest meaning meanings meanly means meany measlier
measliest measured measures measuring meatballs meatier meatiest meats meaty mechanics medalled
medals meddled meddler meddlers meddles meddling medianly medians medias mediated mediately mediates
mediating medically medicals medicines medics meditated meditates mediums medleys meeker meekest
meekly meerkats meeter meeting meetings meetly meets
megabytes megawatts melded melding melds melees mellowed
mellower mellowest mellowing mellowly mellows melodics melodies melons meltdowns melted melter
melting melts membered members membraned membranes mementoes mementos memes memoirs memorials
memories memorized memorizes memos menaced menaces menacing
mended mender menders mending mendings mends
menially menials mentally menthols mentioned mentions mentored mentoring mentors menus meowed
meowing meows merchants mercies merely merer meres merest merged merger mergers merges merging
meridians meringues merited meriting merits mermaids merrier merriest merrily mesas meshed meshes
meshing messaged messages messaging messed messes messier messiest messily messing messy metaled
metalled metallics metalling metals metaphors meted meteors metered metering meters metes methods
meting metres metrics metros mettled mettles mewed mewing mewled mewling mewls mews micas microbes
micros middays middled middler middles middling midges midlands midnights midpoints midriffs midsts
midways midweekly midweeks midwifed midwifes midwifing miens miffed miffing miffs mightier mightiest
mightily mights mighty migraines migrants migrated migrates migrating miked mikes miking milder
mildest mildewed mildewing mildews mildewy mildly milds mileages miler milers miles milieus militias
milked milker milkers milkier milkiest milking milkmaids milks milkweeds milky milled miller millers
millets milling millions millponds mills mimed mimer mimes mimicries mimics miming mimosas minarets
minced mincer mincers minces mincing minded minder minders mindfully minding minds mined miner
minerals miners mines mingled mingles mingling minibuses minimally minimals minimized minimizes
minims minimums mining minions minis ministers minivans minks minnows minored minoring minors
minstrels minted minter minters mintier mintiest minting mints minty minuets minuses minuted
minutely minuter minutes minutest minuting minxes miracles miraged mirages miraging mired mires
mirier miriest miring mirrored mirroring mirrors mirths miry mischiefs miscounts misdeeds miserably
miseries miserly misers misfired misfires misfiring misfits misfitted misguided misguides mishaps
misjudged misjudges mislaying mislays misleads misplaced misplaces misprints misquoted misquotes
misreads missed misses missiles missing missions missives misspells missteps mistakes mistaking
misted misters mistier mistiest mistily misting mistrusts mists misty misused misuser misuses
misusing mitered mitering miters mites mittens mitts mixed mixers mixes mixing mixtures mnemonics
moaned moaner moaners moaning moans moated moating moats mobbed mobber mobbing mobiles mobilized
mobilizes mobs moccasins mochas mocked mocker mockeries mockers mocking mocks modally modals modeled
modeler modelers modeling modelled modeller modellers modelling models modems moderated moderates
moderner modernest modernly moderns modes modester modestest modesties modestly modicums modified
modifier modifiers modifies modifying modishly modularly modulars modules moguls mohairs moistened
moistens moister moistest moistly moistures molars molded
molder molders moldier moldiest molding moldings
molds moldy molecules molehills moles molest mollified mollifies mollusks molted molter molters
molting molts momently moments momentums mommies moms monarchs moneyed moneys mongooses mongrels
monikers monitored monitors monkeyed monkeying monkeys monks monocled monocles monograms monoliths
monorails monos monotones monsoons monsters montaged montages montaging monthly months monuments
mooched moocher moochers mooches mooching moodier moodiest moodily moods moody mooed mooing
moonbeams mooned mooning moons moonwalks moored mooring
moorings moorlands moors moos mooted mooter mooting
moots mopeds moper mopers mopes mopier mopiest mopily moping mopped moppets mopping mops mopy
morales morally morals morasses morays morbid morbidly morels mores mornings morns morosely morphed
morphing morphs morrows morsels mortally mortals mortared mortaring mortars mortgaged mortgages
mortified mortifies mosaicked mosaics moseyed moseying moseys moshed moshes moshing mosques mossed
mosses mossier mossiest mossing mossy mostly motels motes mothballs mothered motherer motherers
mothering motherly mothers moths motifs motioned motioner motioning motions motivated motivates
motived motives motiving motleys motored motoring motorists motors motorways mottled mottler mottles
mottling mottoes moulded moulder moulders mouldier mouldiest
moulding mouldings moulds mouldy mounded mounding
mounds mountains mounted mounter mounters mounting mountings
mounts mourned mourner mourners mourning mourns
moused mouser mousers mouses mousier mousiest mousing moussed mousses moussing mousy mouthed mouther
mouthfuls mouthier mouthiest mouthing mouths mouthy movables movably moved movements mover movers
moves movies moving mowed mower mowers mowing mows mucked mucker muckier muckiest mucking mucks
mucky muddier muddiest muddily muddled muddler muddlers muddles muddling muddy mudflats mudguards
muds muffed muffing muffins muffled muffler mufflers muffles muffling muffs mugged mugger muggers
muggier muggiest mugging muggings muggy mugs mulched
mulches mulching muled mules muling mulishly mulled
mullets mulling mulls multiples mumbled mumbler mumblers
mumbles mumbling mumblings mummed mummer mummers
mummies mummified mummifies mumming mums munched muncher munchers munches munching mundanely
mundanes murals murder murdered murderer murderers murdering murders murker murkest murkier murkiest
murkily murks murky murmured murmurer murmurers murmuring murmurs muscled muscles musclier muscliest
muscling muscly mused muser muses museums mushed musher mushers mushes mushier mushiest mushing
mushrooms mushy musically musicals musicians musics musing
musings muskets muskier muskiest muskrats musky
muslins mussed mussels musses mussier mussiest mussing mussy mustached mustaches mustangs mustards
mustered mustering musters mustier mustiest mustily musts musty mutably mutants mutated mutates
mutating muted mutely muter mutes mutest muting mutinied mutinies mutinying muttered mutterer
mutterers muttering mutters muttons mutts mutually mutuals muzzled muzzler muzzles muzzling myopics
myriads myrrhs myrtles mysteries mystics mystified mystifies mystiques myths
naans nabbed nabbing nabs nachos nadirs nagged nagger naggers nagging nags naiads nailed nailer
nailing nails naively naiver naives naivest naked nakedly named namely namer namers names namesakes
naming nannied nannies nannying napes napkins napped napper nappers nappier nappiest napping nappy
naps narrated narrates narrating narrators narrowed narrower narrowest narrowing narrowly narrows
narwhals nasally nasals nastier nasties nastiest nastily nationals nations natively natives nattier
nattiest nattily naturally naturals natured natures
naughtier naughties naughtily naughts nauseas navally
navels naves navies navigated navigates neaps neared nearer nearest nearing nearly nears neater
neatest neatly nebulas necked necker necking necklaced necklaces necklines necks neckties nectars
nectary needed needer needfully needfuls needier neediest needing needled needler needlers needles
needling needs needy negated negates negating negatived negatives neglected neglects neighbors
neighed neighing neighs neons nephews nerdier nerdiest nerds nerdy nerved nerves nervier nerviest
nerving nervously nervy nested nester nesting nestled
nestler nestles nestling nestlings nests nets netted
netter netters netting nettings nettled nettles
nettling networked networks neurally neurons neutered
neuterer neuterers neutering neuters neutrally neutrals neutrons newbies newborns newcomers newels
newer newest newly newlyweds newnesses news newsboys newscasts newsreels newts nexuses nibbed
nibbing nibbled nibbler nibblers nibbles nibbling nibs nicely nicer nicest niceties niched niches
niching nicked nickelled nickels nicker nickers nicking nicknamed nicknames nicks nieces niftier
nifties niftiest niftily niggled niggler nigglers niggles niggling nigher nighest nightcaps nighter
nighters nightjars nightly nights nimbler nimblest nimbly nimbused nimbuses nines nineteens nineties
ninjas ninnies ninths nipped nipper nippers nippier nippiest nipping nippy nips nitpicked nitpicks
nitrated nitrates nitrating nitwits nobler nobles noblest nobly nobodies nocturnes nodded nodding
noddy nodes nods nodules noels noggins noised noises noisier noisiest noisily noising noisy nomads
nominally nominals nominated nominates nominees nones nonsenses noodled noodles noodling nooks nooky
noondays noons noose noosed nooses noosing normally normals normed norming norms norther northerns
northers northing norths nosed nosedived nosedives nosegays noses noshed nosher noshers noshes
noshing nosier nosiest nosily nosing nostrils nosy notables notably notaries notations notched
notches notchier notchiest notching notchy notebooks noted notepads notes nothings noticed notices
noticing notified notifier notifiers notifies notifying noting notions nougats noughts nouns
nourished nourishes novas novelists novelly novels novelties novices noxiously nozzles nuanced
nuances nudged nudger nudges nudging nuggets nuisances nuke nuked nukes nuking nullified nullifies
nulls numbed numbered numberer numbering numbers numbest numbing numbly numbs numerals numerics nuns
nuptials nursed nurser nurseries nursers nurses nursing nurtured nurtures nurturing nutmegged
nutmegs nutrients nuts nutshells nutted nutter nutters nuttier nuttiest nutting nutty nuzzled
nuzzler nuzzlers nuzzles nuzzling nylons nymphs
oafishly oafs oaked oaks oared oaring oarlocks oars oatcakes oaths oatmeals oats obelisks obeyed
obeyer obeying obeys objected objecting objects obliged obliger obliges obliging obliqued obliquely
obliques obliquing oblivions oblongs oboes obscured obscurely
obscurer obscures obscurest obscuring observed observes
observing obsessed obsesses obsessing obsidians obsoleted obsoletes obstacles obstructs obtained
obtainer obtainers obtaining obtains obtusely obtuser obtusest obviously occasions occulted occulter
occulting occultly occults occupants occupied occupier occupiers occupies occupying occurred
occurring occurs oceans ocelots ochres octagons octals octanes octaves octets octopuses oculars
oddballs odder oddest oddities oddly odes odiously odored odors odoured odours odysseys offbeats
offences offended offender offenders offending offends
offenses offered offerer offerers offering offerings
offers offhanded officer officers offices officials offloaded offloads offsets offshoots offshored
offshores offsides offstages oftener oftenest ogled ogler oglers ogles ogling ogres oilcloths oiled
oiler oilers oilfields oilier oiliest oiling oils oilskins oily oinked oinking oinks ointments
okapis okayed okaying okays okras older oldest oldies
olives omegas omelets omelettes omened omening omens
ominously omissions omits omitted omitting omnibuses omnivores oncer oncomings ongoings onions
onlookers onrushes onrushing onsets onuses onwards onyxes oopses oozed oozes oozier ooziest oozing
oozy opacities opals opaqued opaquely opaquer opaques opaquest opaquing opened opener openers
openest opening openings openly opens openworks operas
operated operates operating operators operettas opined
opines opining opinions opossums opponents opposed opposer opposes opposing opposites oppressed
oppresses opted optically opticians optics optimally optimisms optimists optimized optimizes
optimums opting optionals optioned optioning options opts opulently opuses oracles orally orals
oranges orated orates orating orations orators oratory orbed orbing orbitally orbitals orbited
orbiter orbiters orbiting orbits orbs orcas orchards orchids ordained ordainer ordaining ordains
ordeals ordered orderer ordering orderings orderly orders
ordinals oreganos ores organics organisms organists
organized organizes organs organzas oriented orienter orienting orients origamis originals origins
orioles ornaments ornately ornerier orneriest orphaned orphaning orphans osiers ospreys ostriches
others otters ottomans ouches ounces ousted ouster ousters ousting ousts outbacks outbids outboards
outbounds outboxes outbreaks outbursts outcasts outcomes outcries outcrops outcrying outdoes
outdoing outdoors outed outers outfields outfits outfitted outfitter outflanks outflows outfoxed
outfoxes outfoxing outgoings outgrows outhouses outings outlasted outlasts outlawed outlawing
outlaws outlaying outlays outlets outliers outlined outlines outlining outlived outlives outliving
outlooks outpaced outpaces outpacing outposts outputs outputted outraged outrages outraging
outranked outranks outruns outs outsets outshines outsides outsmarts outwardly outwards outweighs
outwits outwitted ovally ovals ovations ovens overacted overacts overalls overarmed overarms
overawed overawes overawing overbooks overcasts overcoats overcomes overcooks overdoes overdoing
overdraws overeats overfills overflows overgrows overhands overhangs overhauls overheads overhears
overheats overkills overlaps overlays overloads overlooks overlords overly overpays overrated
overrates overrides overruled overrules overruns overs oversees overshoes oversized oversteps
overtakes overtaxed overtaxes overtimes overtones overtures overturns overused overuses overusing
overviews overworks ovoids owed owes owing owlets owlishly owls owned owner owners owning owns
oxbows oxcarts oxfords oxidants oxides oxidized oxidizes oxidizing oxtails oystered oystering
oysters
paced pacer pacers paces pacier paciest pacified pacifier pacifiers pacifies pacifists pacifying
pacing packaged packages packaging packed packer packers
packeted packeting packets packing packings packs
pacts pacy padded paddies padding paddings paddled
paddler paddlers paddles paddling paddocked paddocks
padlocked padlocks padres pads paeans paellas pagans pageants pageboys paged pager pagers pages
paging pagodas pailfuls pails pained painfully paining
pains painted painter painters painting paintings
paints paired pairing pairings pairs paisleys palaces
palates palavered palavers paled palely paler pales
palest palettes paling palisaded palisades palled pallets pallidly palling pallors palls pally
palmed palmer palmier palmiest palming palms palmy palominos palpably pals paltrier paltriest
pampered pamperer pampering pampers pamphlets panaceas panaches pancaked pancakes pancaking pandas
pandered panderer panderers pandering panders paned paneled paneling panelled panelling panels panes
pangs panics panned panniers panning panoramas pans pansies panted panthers panting pantries pants
papally papas papayas papered paperer paperers papering papers papery paprikas parables parabolas
paraded parader paraders parades parading paradises paradoxes paraffins paragons parakeets parallels
paralyzed paralyzes paranoids parapets parasites parasols parboiled parboils parceled parceling
parcelled parcels parched parches parching pardoned pardoner pardoners pardoning pardons pared
parented parenting parents parer parers pares parfaits
pariahs paring parings parishes parities parkas
parked parkers parkier parkiest parking parks parkways parky parleyed parleying parleys parlors
parlours parodied parodies parodying paroled paroles paroling parqueted parquets parried parries
parroted parroting parrots parrying parsed parser parsers parses parsing parsleys parsnips parsons
partakes partaking parted parter parters partially partials particles partied partier parties
parting partings partisans partly partnered partners
parts partying passably passaged passages passaging
passbooks passed passer passers passes passing
passings passions passively passives passkeys passports
passwords pastas pasted pastels paster pastes pastier
pastiest pastimes pasting pastings pastorals pastored
pastoring pastors pastries pasts pastured pastures pasturing pasty patched patcher patches patchier
patchiest patchily patching patchy patellas patented patenting patently patents pater pates pathoses
paths pathways patiences patiently patients patinas patios patriots patrolled patrols patronly
patrons pats patted pattered patterer pattering patterned patterns patters patties patting paucities
paunched paunches paunchier paunching paunchy paupered paupering
paupers paused pauses pausing paved pavements
paver pavers paves pavilions paving pavings pawed pawing
pawned pawner pawning pawns pawnshops pawpaws paws
payables paybacks paychecks paydays payed payees payer payers paying payloads payments payoffs
payouts payphones payrolls pays peaces peached peaches peachier peachiest peaching peachy peacocks
peafowls peahens peaked peaking peaks peaky pealed pealing peals peanuts pearled pearler pearlier
pearliest pearling pearls pearly pears peas peasants peatier peatiest peats peaty pebbled pebbles
pebblier pebbliest pebbling pebbly pecans pecked pecking pecks pectins peculiars pedaled pedaling
pedalled pedaller pedallers pedalling pedals pedants peddled peddler peddlers peddles peddling
pedestals pedigreed pedigrees peekaboos peeked peeking peeks
peeled peeler peelers peeling peelings peels
peeped peeper peepers peepholes peeping peeps peepy peerages peered peering peers peeved peevers
peeves peeving peevishly pegboards pegged pegging peggy pegs pelicans pelleted pelleting pellets
pelted pelter pelting pelts pelvics pelvises penalized penalizes penally penalties penanced penances
penancing penchants penciled penciling pencilled pencils pendants pendulums penguins penitents
pennants penned pennies penning pens pensioned pensions pensively pentagons pents peonies peons
peopled peoples peopling pepped peppered pepperer peppering peppers peppery peppier peppiest pepping
peppy peps perceived perceives percents perched perches perching perfected perfectly perfects
perfidies performed performs perfumed perfumes perfuming pergolas periled periling perilled
perilling perils periods perished perisher perishers perishes perishing perjured perjures perjuries
perjuring perked perkier perkiest perkily perking perks perky permeated permeates permed perming
permits permitted perms peroxided peroxides perplexed perplexes persisted persists personals
personas persons perspired perspires persuaded persuades pertained pertains perter pertest pertly
perts perturbed perturbs perusals perused peruser perusers peruses perusing pervaded pervades
pervading peskier peskiest peskily pesos pestered pestering pesters pestled pestles pestling pestos
pests petaled petalled petals petites petitions petrels petrified petrifies petrols pets petted
petter petters pettier petties pettiest pettily petting petunias pews pewterer pewters phalanxes
phantoms pharaohs phased phaser phasers phases phasing pheasants phews phials phlegm phlegms phobias
phobics phoenixes phoned phones phonetics phonied phonier phonies phoniest phoning phonying photoed
photoing photons photos phrased phrases phrasing physicals physiques pianists pianos piazzas
piccolos pickaxed pickaxes pickaxing picked picker pickers picketed picketer picketers picketing
pickets pickier pickiest picking pickings pickled pickles
pickling picks pickups picky picnics pictured
pictures picturing piebalds pieced piecer pieces piecing pied pieing pierced piercer piercers
pierces piercing piercings piers pies pieties piffled
piffles piffling pigeons pigged piggier piggiest pigging
piggishly piggy piglets pigmented pigments pigpens pigs pigskins pigsties pigtailed pigtails piing
piked piker pikers pikes piking pilafs pilchards piled pilers piles pilfered pilferer pilferers
pilfering pilfers pilgrimed pilgrims piling pillaged pillages pillaging pillared pillars pillboxes
pilled pilling pillowed pillowing pillows pills piloted piloting pilots pimentos pimple pimpled
pimples pimplier pimpliest pimply pinafores pinballs pincered pincering pincers pinched pincher
pinches pinching pined pines pinged pinger pinging pings pinheaded pinheads pinholes pinier piniest
pining pinioned pinioning pinions pinked pinker pinkest pinkies pinking pinkly pinks pinky pinnacled
pinnacles pinned pinning pinny pinpoints pinpricks pins pintos pints pinwheels piny pioneered
pioneers piously piped pipelined pipelines piper pipers
pipes piping pipings pipits pipped pipping pippins
pips piquantly piqued piques piquing piracies piranhas pirated pirates pirating pistils pistoled
pistolled pistols pistons pitas pitched pitcher pitchers pitches pitching piteously pitfalls pithed
pithier pithiest pithily pithing piths pithy pitied pitier pitiers pities pitifully pits pittances
pitted pitting pitying pivotally pivoted pivoting pivots pixels pixies pizzas pizzerias placarded
placards placated placates placating placebos placed placer
placers places placidly placing placings plague
plagued plaguer plagues plaguing plaided plaids plained plainer plainest plaining plainly plains
plaited plaiter plaiting plaits planed planer planers planes planets planing planked planking planks
planktons planned planner planners planning plans plantains
planted planter planters planting plantings plants
plaques plasmas plastered plasters plastics plateaued plateaus plated plater platers plates
platforms plating platings platooned platoons platters
platy plausibly playbacks playbills playbooks played
player players playfully playing playmates playoffs playpens playrooms plays playtimes plazas
pleaded pleader pleaders pleading pleadings pleads pleas
pleased pleaser pleases pleasing pleasured pleasures
pleated pleater pleating pleats plectrums pledged pledger pledges pledging plethoras plexuses
pliantly plied plies plighted plighter plighting plights plinths plodded plodder plodders plodding
plods plonked plonker plonkers plonking plonks plopped plopping plops plots plotted plotter plotters
plotting ploughed plougher ploughers ploughing ploughs plovers plowed plowing plows ploys plucked
plucker pluckier pluckiest pluckily plucking plucks plucky plugged plugger pluggers plugging plugs
plumaged plumages plumbed plumber plumbers plumbing plumbs plumed plumes plumier plumiest pluming
plummer plummest plummeted plummets plummier plummiest plummy plumped plumper plumpest plumping
plumply plumps plumpy plums plumy plundered plunders plunged plunger plungers plunges plunging
plunked plunker plunkers plunking plunks plurally plurals pluses plusher plushes plushest plushier
plushiest plushly plushy plying plywoods poached poacher poachers poaches poaching pocked pocketed
pocketer pocketers pocketing pockets pocking pocks podcasts podded podding podiums pods poems
poetics poetries poets pointed pointer pointers pointier pointiest pointing points pointy poised
poises poising poison poisoned poisoner poisoners poisoning
poisons poked pokers pokery pokes pokey pokier
pokiest poking poky polarized polarizes polars polecats poled poler polers poles policed polices
policier policies policing poling polished polisher polishers polishes polishing politely politer
politest polity polkaed polkaing polkas polled pollens poller polling polls polluted pollutes
polluting polos poly polygons polymers polyps pomaded pomades pomading pommeled pommeling pommelled
pommels pompoms pompously pomps ponchos ponded pondered ponderer ponderers pondering ponders ponding
ponds ponied ponies pontooned pontoons ponying ponytails pooched pooches pooching poodles poohed
poohing poohs pooled pooling pools poorer poorest poorly popcorns popes popguns popinjays poplars
poplins popovers popped popper poppers poppies popping pops populaces popularly populars populated
populates porches pored pores poring porker porkers porkier porkiest porks porky porously porpoised
porpoises porridges portables portably portals ported portended portends portents porter porters
portholes porticoes porticos porting portioned portions portlier
portliest portly portraits portrayed portrays ports
posed poser posers poses posher poshest posier posies posiest posing posited positing positions
positives posits posses possessed possesses possibles possibly possums postages postals postboxes
postcards posted poster posters posting postings
postmarks postponed postpones posts postured postures
posturing potables potashes potatoes potencies potently potents potfuls potholed potholes potholing
potions potlucks pots potted pottered potterer potterers potteries pottering potters pottier
pottiest potting potty pouched pouches pouching poulticed poultices poultries pounced pounces
pouncing pounded pounder pounders pounding poundings pounds
poured pouring pours pouted pouter pouters pouting
pouts poverties powdered powderer powdering powders powdery powered powering powers practiced
practices practised practises prairies praised praiser praisers praises praising pralines prams
pranced prancer prancers prances prancing pranks prated prater praters prates prating prattled
prattles prattling prawned prawner prawners prawning prawns prayed prayers praying prays preached
preacher preachers preaches preachier preaching preachy
preambled preambles preceded precedes preceding
precepts precincts precised precisely precises precising precluded precludes precooked precooks
predated predates predating predators predicted predicts preened preener preening preens prefabbed
prefabs prefaced prefaces prefacing prefects preferred prefers prefixed prefixes prefixing preheated
preheats prejudged prejudges prelates preluded preludes preluding premiered premieres premiers
premised premises premising premiums prepared prepares preparing prepaying prepays prepped preppier
preppiest prepping preppy preps prequels presences presented presently presents preserved preserves
presets presided presides presiding pressed presser
pressers presses pressing pressings pressured pressures
prestiges prestos presumed presumes presuming pretences pretended pretends pretexted pretexts
prettied prettier pretties prettiest prettily prettying pretzels prevailed prevails prevented
prevents previewed previews preyed preying preys priced pricer
pricers prices pricier priciest pricing prick pricked
pricker prickers pricking prickled prickles pricklier prickling
prickly prided prides priding pried prier
priers pries priested priesting priestly priests prigs primaries primarily primates primed primer
primers primes priming primly primmer primmest primped primping primps primroses princely princes
printed printer printers printing printings printouts prints
priories priorly priors prisms prison prisoned
prisoner prisoners prisoning prisons prissier prissiest prissy
privacies privately privates privets privier privies priviest
privily prized prizes prizing probables probably probated probates probating probed prober probes
probing probings problems proceeded proceeds processed
processes proclaims procured procures procuring
prodded prodding proddings prodigals prodigies prods
produced produces producing products profaned profanely
profanes profaning professed professes proffered proffers profiled profiles profiling profited
profiting profits profounds profs profusely progenies programs prohibits projected projects
prologued prologues prolonged prolongs promised promises promising promos promoted promotes
promoting prompted prompter prompters promptest prompting promptly prompts proms pronely pronged
pronging prongs pronouns proofed proofer proofing proofs propanes propelled propeller propels
properer properest properly prophets proposals proposed proposes proposing propped propping props
prosed proser proses prosier prosiest prospects prospered prospers prosy protected protects proteins
protested protests protocols protons protruded protrudes prouder proudest proudly proved proverbs
proves provided provides providing provinces proving provisos provoked provokes provoking provosts
prowesses prowled prowler prowlers prowling prowls prows proxied proxies proxying prudences
prudently prudes pruned pruner pruners prunes pruning
prunings prying psalms pseudos psyched psyches psychics
psyching psychs pubbed pubbing publicly publics published publishes pubs puces puckered puckering
puckers puckery puckishly pucks puddings puddled puddler puddles puddling puddly pudgier pudgiest
pueblos puffballs puffed puffer puffers puffier puffiest puffing puffins puffs puffy pugged pugging
pugs pulled puller pullers pullets pulleys pulling pullovers pulls pulped pulper pulpier pulpiest
pulping pulpits pulps pulpy pulsars pulsated pulsates pulsating pulsed pulser pulses pulsing pumas
pumiced pumices pumicing pummeled pummeling pummelled pummels pumped pumper pumpers pumping pumpkins
pumps punched puncher punchers punches punchier punchiest punching punchy punctured punctures
pundits pungently punier puniest punished punisher punishes punishing punk punker punkest punkier
punks punky punned punning puns punted punter punters punting punts pupils pupped puppets puppies
pupping pups purchased purchases purebreds pureed pureeing purees purely purer purest purged purger
purgers purges purging purified purifier purifiers purifies purifying purists puritans purities
purled purling purloined purloins purls purpled purpler purples purplest purpling purported purports
purposed purposely purposes purposing purred purring purrs pursed purser pursers purses pursing
pursued pursuer pursuers pursues pursuing pursuits purveyed purveying purveys purviews pushcarts
pushed pusher pushers pushes pushier pushiest pushily pushing pushovers pushy putrid putridly puts
putted putter putters puttied putties putting putts puttying puzzled puzzler puzzlers puzzles
puzzling pylons pyramided pyramids pyres pyrites pythons
quacked quacking quacks quadrants quadruply quads quaffed quaffer quaffing quaffs quagmires quailed
quailing quails quainter quaintest quaintly quaked quakes quakier quakiest quaking quaky qualified
qualifies qualities qualms quarks quarreled quarrels quarried quarrier quarries quarrying quartered
quarterly quarters quartets quartos quarts quartzes quasars quashed quashes quashing quatrains
quavered quavering quavers quavery quays quaysides queasier queasiest queasily queened queening
queenly queens quelled queller quelling quells quenched quencher quenchers quenches quenching
queried querier queries querying quested quester questers questing questions quests queued queueing
queuer queuers queues queuing quibbled quibbles quibbling quiches quickened quickens quicker
quickest quicks quids quieted quietened quietens quieter quietest quieting quietly quiets quilled
quilling quills quilted quilter quilters quilting quiltings
quilts quinces quinines quintets quipped quipper
quipping quips quires quirked quirkier quirkiest quirking quirks quirky quits quitted quitter
quitters quitting quivered quivering quivers quivery quizzed quizzer quizzers quizzes quizzing
quizzy quoited quoiting quoits quorums quotas quoted quoter quotes quotients quoting
rabbis rabbited rabbiting rabbits rabbles rabidly raccoons raced racer racers races raceways racier
raciest racily racing racked racketed racketing rackets rackety racking racks racquets racy radars
radially radials radiances radiantly radiated radiately radiates radiating radiators radically
radicals radioed radioing radios radishes raffled raffles raffling rafted raftered rafters rafting
rafts raged rages raggeder raggedest raggedly raggedy ragging raging ragouts rags ragtags raided
raider raiders raiding raids railed railer railing
railings railroads rails railways raiments rainbows
raincoats raindrops rained rainfalls rainier rainiest raining rains rainy raised raiser raisers
raises raising raisins rajahs raked raker rakes raking rakishly rallied rallies rallying rambled
rambler ramblers rambles rambling ramblings rambly ramekins
ramen rammed ramming rampaged rampages rampaging
rampantly ramparts ramped ramping ramps ramrodded ramrods rams ranched rancher ranchers ranches
ranching randomly randoms ranged ranger rangers ranges rangier rangiest ranging rangy ranked ranker
rankers rankest ranking rankings rankled rankles rankling
rankly ranks ransacked ransacks ransom ransomed
ransomer ransomers ransoming ransoms ranted ranter ranters
ranting rantings rants rapider rapidest rapidly
rapids rapiers rapped rapper rappers rapping rapports raps raptly raptors raptures rared rarefied
rarefies rarefying rarely rarer rares rarest raring rarities rascally rascals rasher rashers rashes
rashest rashly rasped rasper raspier raspiest rasping rasps raspy ratcheted ratchets rated rater
raters rates ratified ratifier ratifiers ratifies
ratifying rating ratings rationals rationed rationing
rations ratios rats rattans ratted ratter ratters rattier rattiest ratting rattled rattler rattlers
rattles rattlier rattliest rattling rattly ratty raucously ravaged ravager ravagers ravages ravaging
raved raveled raveling ravelled ravelling ravels ravened ravening ravens raver ravers raves ravined
ravines raving ravings raviolis rawer rawest rawhides rawly
rayed raying rays razed razes razing razors
razzed razzes razzing reached reaches reaching reacted reacting reactions reactors reacts readably
reader readers readied readier readies readiest readily
reading readings readjusts readouts reads readying
realer realest realigned realigns realisms realists realities realized realizes realizing really
realms reals reamed reamer reamers reaming reams reaped reaper reapers reaping reappears reapplied
reapplies reaps reared rearer rearers rearing rearmed rearming rearms rears reasoned reasoner
reasoners reasoning reasons reassured reassures rebated rebates rebating rebelled rebelling rebels
rebirthed rebirths rebooted rebooting reboots rebounded rebounds rebuffed rebuffer rebuffers
rebuffing rebuffs rebuilds rebuked rebuker rebukes rebuking rebuses rebuts rebutted rebutting
recalled recalling recalls recanted recanter recanting recants recapped recapping recaps recasting
recasts receded recedes receding receipted receipts received receives receiving recenter recentest
recently recessed recesses recessing recharged recharges rechecked rechecks recipes recitals recited
reciter reciters recites reciting reckoned reckoner reckoning reckons reclaimed reclaims reclined
reclines reclining recluses recoiled recoiling recoils recorded recorder recorders recording records
recounted recounts recouped recouping recoups recovered recovers recreated recreates recruited
recruits rectified rectifies rectories rectors recurred recurring recurs recycled recycles recycling
reddened reddening reddens redder reddest reddy redeemed redeemer redeemers redeeming redeems
redesigns redheaded redheads redirects redly redoes redoing redoubled redoubles redrafted redrafts
redrawing redraws redressed redresses reds reduced reducer reducers reduces reducing redwoods reeded
reedier reediest reeding reeds reedy reefed reefer reefers reefing reefs reeked reeking reeks reeled
reeler reelers reeling reels reenacted reenacts reentered reenters refereed referees referred
referrer referrers referring refers refilled refilling refills refined refiner refiners refines
refining refits refitted refitting reflected reflects reflexes reflexly refluxed refluxes refluxing
refocused refocuses refolded refolding refolds reformed reformer reformers reforming reforms
refracted refracts refrained refrains refreezes refreshed refreshes refueled refueling refuels
refugees refuges refunded refunding refunds refusals refused refuser refuses refusing refuted
refuter refuters refutes refuting regained regaining regains regaled regales regaling regally
regarded regarding regards regattas regencies regents reggaes regimens regiments regimes regions
registers regressed regresses regrets regretted regrouped regroups regrowing regrows regrowths
regularly regulars regulated regulates rehashed rehashes rehashing rehearsed rehearses reheated
reheating reheats rehired rehires rehiring reigned reigning reigns reined reining reins reinvents
reissued reissues reissuing rejected rejecter rejecters rejecting rejects rejoiced rejoices
rejoicing rejoined rejoining rejoins rekindled rekindles relapsed relapses relapsing related relater
relaters relates relating relations relatives relaxed relaxer relaxers relaxes relaxing relayed
relaying relays relearned relearns released releases releasing relegated relegates relented
relenting relents reliably reliantly relics relied reliefs relies relieved relieves relieving
religions relished relishes relishing relived relives reliving reloaded reloading reloads relocated
relocates relying remained remaining remains remakes remaking remanded remanding remands remarked
remarking remarks remarried remarries rematched rematches remedied remedies remedying remembers
reminded reminder reminders reminding reminds remissly remits remitted remitting remixed remixes
remixing remnants remodeled remodels remotely remoter remotes remotest remounted remounts removals
removed remover removers removes removing renamed renames renaming rendered renderer renderers
rendering renders rending rends renegaded renegades reneged reneger renegers reneges reneging
renewals renewed renewing renews renounced renounces renovated renovates renowned rentals rented
renter renters renting rents reopened reopening reopens reordered reorders repacked repacking
repacks repainted repaints repaired repairer repairers repairing repairs repasts repaying repays
repealed repealing repeals repeated repeater repeaters repeating repeats repelled repelling repels
repented repenter repenting repents rephrased rephrases replaced replaces replacing replanted
replants replayed replaying replays repleted repletes repleting replicas replied replier repliers
replies replying reported reporter reporters reporting reports reposed reposes reposing repressed
represses reprieved reprieves reprinted reprints reprised reprises reprising reproofed reproofs
reproved reproves reproving reptiles republics repulsed repulses repulsing reputed reputes reputing
requested requests requiems required requires requiring requited requites requiting rereading
rereads rerouted reroutes rerouting rerunning reruns resales rescinded rescinds rescued rescuer
rescuers rescues rescuing resealed resealing reseals reseller resellers reselling resells resembled
resembles resented resenting resents reserved reserves reserving resets resetting reshaped reshapes
reshaping resided residents resides residing residues resigned resigner resigners resigning resigns
resined resining resins resiny resisted resister resisters resisting resists resits resitting
resized resizes resizing resolder resolders resolved resolves resolving resonated resonates resorted
resorting resorts resounded resounds resourced resources respected respects respired respires
respiring respites responded responds responses restarted restarts restated restates restating
rested restfully resting restively restocked restocks restored restores restoring restrains
restricts rests restyled restyles restyling resulted resulting results resumed resumes resuming
retailed retailer retailers retailing retails retained retainer retainers retaining retains retakes
retaking retelling retells retested retesting retests rethinks retied reties retinas retinues
retired retirer retirers retires retiring retooled retooling retools retorted retorting retorts
retouched retouches retraced retraces retracing retracted retracts retrained retrains retreaded
retreads retreated retreats retrials retried retries retrieved retrieves retros retrying returned
returner returners returning returns retyped retypes retyping reunions reunited reunites reuniting
reused reuses reusing revamped revamping revamps revealed revealer revealers revealing reveals
reveled reveler revelers reveling revelled reveller revellers revelling revelries revels revenged
revenges revenging revenues reverbs revered reveres reveries revering reversals reversed reversely
reverses reversing reverted reverter reverting reverts reviewed reviewer reviewers reviewing reviews
reviled reviler revilers reviles reviling revised reviser revisers revises revising revisions
revisited revisits revivals revived reviver revives reviving revoked revoker revokers revokes
revoking revolted revolting revolts revolved revolves revolving revs revues revved revving rewarded
rewarding rewards rewinding rewinds rewired rewires rewiring reworded rewording rewords reworked
reworking reworks rewrites rewriting rheas rhinos rhizomes rhombuses rhubarbs rhymed rhymer rhymers
rhymes rhyming rhythms ribbed ribber ribbers ribbing ribbings
ribboned ribbons ribs riced ricer ricers rices
richer riches richest richly ricing ricked ricking ricks rickshaws ricochets ricottas ridding
riddled riddles riddling rider riders rides ridged ridges ridgier ridgiest ridging ridgy ridiculed
ridicules riding rids rifer rifest riffed riffing riffled riffles riffling riffs rifled rifler
riflers rifles rifling rifted rifting rifts rigged
rigger riggers rigging riggings righted righter righters
rightest righting rightly rights rigidly rigors rigs riled riles riling rills rimed rimes riming
rimmed rimming rims rinded rinds ringed ringer ringers ringing ringlets rings ringsides rinks rinsed
rinser rinses rinsing rioted rioter rioters rioting riotously riots ripely ripened ripening ripens
riper ripest riposted ripostes riposting ripped ripper rippers ripping rippled ripples ripplier
rippliest rippling ripply rips riser risers rises
rising risings risked riskier riskiest riskily risking
risks risky risottos rites ritually rituals ritzier ritziest rivaled rivaling rivalled rivalling
rivalries rivals riverbeds rivers riveted riveter riveters riveting rivets rivulets roached roaches
roaching roads roadsides roadsters roadways roadworks roamed roamer roamers roaming roams roans
roared roarer roarers roaring roars roasted roaster
roasters roasting roastings roasts robbed robber robberies
robbers robbing robed robes robing robins robotics robots robs robuster robustest robustly rocked
rocker rockeries rockers rocketed rocketing rockets rockfalls rockier rockiest rocking rocks rocky
rodents rodeos rods roebucks rogues roguishly roiled roiling roils roles rollbacks rolled roller
rollers rollicked rollicks rolling rolls roly romanced romances romancing romantics romped romper
rompers romping romps rondos roods roofed roofer
roofers roofing roofings roofs rooftops rooked rookeries
rookies rooking rooks roomed roomer roomers roomfuls roomier roomiest rooming roommates rooms roomy
roosted rooster roosters roosting roosts rooted rooter rooters rooting roots roped roper ropers
ropes ropier ropiest roping ropy rosaries rosebuds roses rosetted rosettes rosewoods rosier rosiest
rosily rosined rosining rosins rostered rostering rosters rostrums rosy rotaries rotas rotated
rotates rotating rotations rotors rots rotted rottener rottenest rottenly rotter rotters rotting
rotundas rotundly rouged rouges roughed roughened roughens rougher roughest roughing roughly roughs
rouging rounded rounder rounders roundest rounding roundly rounds roundups roused rouser rousers
rouses rousing routed routeing router routers routes
routinely routines routing routings routs roved rover
rovers roves roving rowans rowboats rowdier rowdies rowdiest rowdily rowed rower rowers rowing rows
royally royals royalties rubbed rubbers rubbery rubbing
rubbings rubbished rubbishes rubier rubies rubiest
rubles rubrics rubs rucked rucking rucks rucksacks ruckuses rudders ruddier ruddiest rudely ruder
rudest rued ruefully rues ruffed ruffianly ruffians ruffing ruffled ruffles ruffling ruffly ruffs
ruggeder ruggedest ruggedly rugger rugs ruined ruing ruining ruinously ruins ruled ruler rulers
rules ruling rulings rumbaed rumbaing rumbas rumbled
rumbles rumbling rumblings ruminated ruminates rummaged rummages
rummaging rummer rummest rummier rummies rummiest rumored rumoring rumors rumoured rumouring rumours
rumpled rumples rumplier rumpliest rumpling rumply rumps rumpuses rums runaways rundowns runes rungs
runner runners runnier runniest running runny runoffs runs runtier runtiest runts runty runways
rupees ruptured ruptures rupturing rurally ruses rushed rusher rushers rushes rushier rushiest
rushing rushy rusks russets rusted rustics rustier rustiest rusting rustled rustler rustlers rustles
rustling rustlings rusts rusty ruts rutted ruttier ruttiest rutting rutty ryes
sabers sables sabotaged sabotages sabred sabres sachets sacked sacker sackfuls sacking sacks
sacredly saddened saddening saddens sadder saddest saddled saddler saddlers saddles saddling sadly
sadnesses safaried safariing safaris safely safer safes safest safeties saffrons sagas sagely sager
sages sagest sagged saggier saggiest sagging saggy
sagos sags sailboats sailed sailing sailings sailorly
sailors sails sainted saintlier saintly saints saker
sakes salads salamis salaried salaries sales saliently
salients salines sallied sallies sallower sallowest sallying salmons salons saloons salsas salted
salter salters saltest saltier saltiest salting saltly salts salty saluted saluter salutes saluting
salvaged salvages salvaging salved salver salvers salves salving salvoes salvos sambaed sambaing
sambas sames samovars sampled sampler samplers
samples sampling samplings samurais sanctions sanctums
sandalled sandals sandbags sandbanks sandbars sandboxed sandboxes sanded sander sanders sandier
sandiest sanding sandpits sands sandy sanely saner sanest sangs sanities sanitized sanitizes
saplings sapped sapper sappers sapphires sappier sappiest sapping sappy saps sarcasms sardines saris
sarongs sashayed sashaying sashays sashed sashes sassed sasses sassier sassiest sassily sassing
sassy satchels sated sates sating satins satiny satires satirized satirizes satisfied satisfies
satsumas saturated saturates satyrs sauced saucepans saucers sauces saucier sauciest saucily saucing
saucy saunaed saunaing saunas sauntered saunters sausages sauteing sautes savaged savagely savager
savages savagest savaging savannas savants saved saver
savers saves saving savings saviors savored savorier
savoriest savoring savors savory savoured savouring savours savoury savvied savvier savvies savviest
savvying sawbucks sawed sawfishes sawhorses sawing sawmills
saws sayer sayers saying sayings says scabbards
scabbed scabbier scabbiest scabbing scabby scabs scaffolds scalded scalder scalding scalds scaled
scaler scalers scales scalier scaliest scaling scalings
scallions scalloped scallops scalped scalpels scalper
scalpers scalping scalps scaly scammed scammer scammers scamming scampered scampers scamps scams
scandals scanned scanner scanners scanning scans scanted scanter scantest scantier scantiest
scantily scanting scantly scants scanty scarabs scarcely scarcer scarcest scared scarer scares
scarfed scarfing scarfs scarier scariest scarily scaring scarred scarring scars scary scats scatted
scattered scatters scattier scattiest scattily scatting scatty scavenged scavenges scenarios
sceneries scenes scented scenting scents scepters scheduled schedules schemas schemed schemer
schemers schemes scheming schisms scholarly scholars schooled schooling schools schooners sciences
scimitars scions scoffed scoffer scoffers scoffing scoffs
scolded scolder scolders scolding scoldings scolds
sconces scones scooped scooper scoopers scooping scoops scooted scooter scooters scooting scoots
scoped scopes scoping scorched scorcher scorchers scorches scorching scored scorer scorers scores
scoring scorned scorner scorners scorning scorns scorpions scotched scotches scotching scotchs
scoured scourer scourers scourged scourges scourging scouring scours scouted scouter scouters
scouting scouts scowled scowler scowling scowls scows scrabbled scrabbles scrambled scrambles
scrammed scramming scrams scraped scraper scrapers scrapes
scraping scrapings scrapped scrapper scrappers scrappier
scrapping scrappy scraps scratched scratches scrawled
scrawler scrawling scrawls scrawly scrawnier screamed
screamer screamers screaming screams screeched screeches screed screened screener screening screens
screes screwed screwer screwier screwiest screwing screws screwy scribbled scribbles scribed scriber
scribes scribing scrimped scrimping scrimps scripted scripting scripts scrolled scrolling scrolls
scrounged scrounges scrubbed scrubber scrubbers scrubbier scrubbing
scrubby scrubs scruffier scruffs scruffy scrummed
scrumming scrums scrunched scrunches scrupled scruples scrupling scubaed scubaing scubas scudded
scudding scuds scuffed scuffing scuffled scuffles scuffling scuffs sculled sculler scullers sculling
sculls sculpted sculpting sculptors sculpts scummed scummier scummiest scumming scummy scums
scurried scurries scurrying scurvier scurvies scurviest scurvily scuttled scuttles scuttling scythed
scythes scything seabeds seabirds seaboards seacoasts seafarers seafronts seagulls seahorses
sealants sealed sealer sealers sealing seals seamanly seamed seamer seamers seamier seamiest seaming
seams seamy seances seaplanes seaports searched searcher searchers searches searching seared searing
sears seas seascapes seashells seashores seasides seasoned
seasoning seasons seated seater seating seatings
seats seawalls seawards seawaters seaways seaweeds seceded seceder secedes seceding secluded
secludes secluding seconded seconder seconders seconding secondly seconds secrecies secreted
secretes secreting secretly secrets sectioned sections sectored sectoring sectors sects secularly
secured securely securer secures securest securing sedans sedated sedately sedater sedates sedatest
sedating sedges sedgier sedgiest sedgy sediments seedbeds seeded seeder seeders seedier seediest
seeding seedings seedlings seeds seedy seeing seeker seekers seeking
seeks seemed seeming seemlier seemliest seemly seems seeped
seeping seeps seers sees seesawed seesawing seesaws seethed seethes seething segmented segments
segued segueing segues seguing seized seizer seizers seizes seizing seizures selected selecting
selects selfed selfies selfing selfishly selfy seller sellers selling sellouts sells seltzers
selvages semantics semesters seminars semis senates senators sender senders sending sends seniors
sensed senses sensibly sensing sensorily sensors sentenced sentences sentinels sentries sepals
separated separates sepias septets sequels sequenced sequences sequined sequinned sequins sequoias
seraphs serenaded serenades serenely serener serenest serfs sergeants serially serials seriffed
serifs seriously sermons serpents serums servants served server servers serves serviced services
servicing servilely serving servings sesames sessions setbacks
sets setted settees setter setters setting settings
settled settler settlers settles settling settlings
setups sevens seventhly sevenths seventies severally
severed severely severer severest severing severs sewage
sewed sewer sewers sewing sewings sews sextants
sextets sextons shabbier shabbiest shabbily shacked shacking shackled shackles shackling shacks
shaded shades shadier shadiest shadily shading shadings
shadowed shadower shadowing shadows shadowy shads
shady shafted shafting shafts shaggier shaggiest shahs shaker shakers shakes shakeups shakier
shakiest shakily shaking shaky shalier shaliest shallots
shallowed shallower shallowly shallows shaly shamans
shambled shambles shambling shamed shames shaming shammed shammer shamming shampooed shampoos
shamrocks shams shanked shanks shanties shaped shapelier
shapely shaper shapers shapes shaping shards shared
sharer sharers shares sharing sharked sharking sharks sharped sharpened sharpens sharper sharpers
sharpest sharping sharply sharps shattered shatters shaved
shaver shavers shaves shaving shavings shawled
shawls sheared shearer shearers shearing shearings shears
sheathed sheathes sheathing sheaths shedding sheds
sheenier sheeniest sheens sheeny sheepdogs sheered sheerer sheerest sheering sheerly sheers sheeted
sheeting sheets sheikhs sheiks shellacs shelled sheller
shelling shellings shells sheltered shelters shelved
shelver shelving shepherds sherbets sheriffs sherries shied shielded shielding shields shier shies
shiest shifted shifter shifters shiftier shiftiest shiftily shifting shifts shifty shillings shimmed
shimmered shimmers shimmied shimmies shimming shimmying shims shinbones shindigs shined shiner
shiners shines shingled shingles shingling shinier shiniest shining shinned shinning shinny shins
shiny shiploads shipmates shipments shipped shipper shippers shipping ships shipyards shires shirked
shirker shirkers shirking shirks shirted shirting shirts shirty shivered shiverer shivering shivers
shivery shoaled shoaling shoals shocked shocker shockers shocking shocks shoddier shoddiest shoddily
shoeboxes shoehorns shoeing shoelaces shoes shoguns shooed
shooing shoos shooter shooters shooting shootings
shoots shoplifts shopped shopper shoppers shopping shops shored shores shoring shortages shortcuts
shorted shortened shortens shorter shortest shorting shortly shorts shorty shots shotted shoulders
shouted shouter shouters shouting shouts shoved shoveled shoveling shovelled shoveller shovels
shoves shoving showboats showcased showcases showdowns showed showered showering showers showery
showier showiest showily showing showings showoffs showrooms shows showy shredded shredder shredders
shredding shreds shrewder shrewdest shrewdly shrews shrieked shrieker shriekers shrieking shrieks
shrifts shrikes shrilled shriller shrillest shrilling shrills shrilly shrimped shrimper shrimpers
shrimping shrimps shrines shrinker shrinking shrinks shriveled shrivels shroud shrouded shrouding
shrouds shrubbier shrubby shrubs shrugged shrugging shrugs
shucked shucking shucks shuddered shudders shuffled
shuffles shuffling shunned shunning shuns shunted shunter shunting shunts shushed shushes shushing
shutdowns shuts shuttered shutters shutting shuttled shuttles
shuttling shyer shyest shying shyly siblings sick
sickbays sickbeds sicked sickened sickening sickens sicker sickest sicking sickles sicklier
sickliest sickling sickly sicks sidecars sided sidekicks sidelined sidelines sides sideshows
sidesteps sidewalks siding sidings sidled sidles sidling
sieges sierras siestas sieved sieves sieving sifted
sifter sifters sifting sifts sighed sighing sighs
sighted sighter sighting sightings sightly sights sigmas
signaled signaler signalers signaling signalled signaller signally signals signed signer signers
signets signified signifies signing signings signposts
signs silages silenced silences silencing silenter
silentest silently silents silicons silkier silkiest silkily silks silkworms silky sillier sillies
silliest sills silos silted siltier siltiest silting silts silty silvered silvering silvers silvery
simians similarly similes simmered simmering simmers simpered simpering simpers simpler simples
simplest simplexes simply simulated simulates sincerely sincerer
sincerest sines sinews sinewy sinful sinfully singed
singeing singer singers singes singing singled singles singlets singling singly sings singsongs
singulars sinker sinkers sinkholes sinking sinkings sinks
sinned sinner sinners sinning sins sinuously
sinuses siphoned siphoning siphons sipped sipper sippers sipping sips sired sirens sires siring
sirloins sirs sisals sisterly sisters sitars sitcoms sited
sites siting sits sitter sitters sitting sittings
situated situates situating sixer sixes sixpences sixteens sixthly sixths sixties sixtieths sized
sizer sizes sizing sizzled sizzler sizzlers sizzles sizzling skated skater skaters skates skating
skeins skeletons skeptics sketched sketcher sketchers
sketches sketchier sketching sketchy skewed skewered
skewering skewers skewing skews skidded skidding skids skied skier skiers skies skiffs skiing
skilled skillets skills skimmed skimmer skimmers skimming skimped skimpier skimpiest skimpily
skimping skimps skimpy skims skinned skinnier skinniest skinning skinny skins skipped skipper
skippers skipping skips skirted skirting skirtings skirts
skis skits skittered skitters skittles skuas skulked
skulker skulkers skulking skulks skullcaps skulls skunked skunking skunks skydived skydives
skydiving skying skylarked skylarks skylights skylines skywards slabbed slabbing slabs slacked
slackened slackens slacker slackers slackest slacking slackly slacks slagged slagging slags slaked
slakes slaking slalomed slaloming slaloms slammed slammer slammers slamming slams slandered slanders
slangier slangiest slanging slangy slanted slanting slants slanty slapped slapper slappers slapping
slaps slashed slasher slashers slashes slashing slated slates slathered slathers slating slats
slatted slatting slaty slaws slayed slayer slayers slaying slayings
slays sleazier sleaziest sleazy sledded sledder sledders sledding
sledged sledges sledging sleds sleeked sleeker sleekest sleeking sleekly sleeks sleeper sleepers
sleepier sleepiest sleepily sleeping sleeps sleepy sleeted sleetier sleetiest sleeting sleets sleety
sleeved sleeves sleeving sleighed sleigher sleighers
sleighing sleighs sleights slenderer slenderly sleuthed
sleuthing sleuths slewed slewing slews sliced slicer slicers slices slicing slicked slicker slickers
slickest slicking slickly slicks slider sliders slides sliding slier sliest slighted slighter
slightest slighting slightly slights slimes slimier slimiest slimly slimmed slimmer slimmers
slimmest slimming slims slimy slinger slingers slinging slings slinkier slinkiest slinking slinks
slinky slipknots slipped slippered slippers slipping slippy slips slipways slithered slithers slits
slitted slitter slitters slitting slivered slivering slivers slobbed slobbered slobbers slobbing
slobs sloes slogans slogged slogger sloggers slogging slogs sloops sloped slopes sloping slopped
sloppier sloppiest sloppily slopping sloppy slops sloshed sloshes sloshier sloshiest sloshing sloshy
sloths slots slotted slotting slouched sloucher
slouchers slouches slouchier slouching slouchy sloughed
sloughing sloughs slowdowns slowed slower slowest slowing slowly slowpokes slows sludgier sludgiest
sludgy slugged slugger sluggers slugging slugs sluiced sluices sluicing slumbered slumbers slummed
slummer slummier slummiest slumming slummy slumped slumping slumps slums slurped slurping slurps
slurred slurries slurring slurs slushed slushes slushier
slushiest slushing slushy slyer slyest slyly smacked
smacker smackers smacking smacks smaller smallest smallpox smalls smarmier smarmiest smarted
smartened smartens smarter smartest smarting smarts smarty smashed smasher smashers smashes smashing
smeared smearer smearier smeariest smearing smears smeary smelled smeller smellier smelliest
smelling smells smelly smelted smelter smelters smelting smelts smidgens smiled smiler smiles
smilier smiliest smiling smily smirked smirking smirks smiter smites smithing smiths smithy smiting
smocked smocking smocks smoggier smoggiest smoggy smogs smoked smoker smokers smokes smokier
smokiest smokily smoking smoky smoldered smolders smooched smoocher smoochers smooches smooching
smoochy smoothed smoother smoothers smoothest smoothies smoothing smoothly smooths smothered
smothers smudged smudges smudgier smudgiest smudgily smudging smudgy smugger smuggest smuggled
smuggles smuggling smugly snacked snacking snacks snaffled snaffles snaffling snafus snagged
snagging snags snailed snailing snails snaked snakes snakier snakiest snaking snaky snapped snapper
snappers snappier snappiest snappily snapping snappy snaps snapshots
snared snarer snares snaring snarkier snarkiest snarky
snarled snarler snarlier snarliest snarling snarls snarly snatched snatcher snatchers snatches
snatching snazzier snazziest snazzily sneaked sneaker sneakers sneakier sneakiest sneakily sneaking
sneaks sneaky sneered sneerer sneering sneers sneezed sneezer sneezers sneezes sneezing snickered
snickers snidely snider snidest sniffed sniffer sniffers sniffier sniffiest sniffing sniffled
sniffles sniffling sniffs sniffy sniped sniper snipers snipes sniping snipped snippets snippier
snippiest snipping snippy snips snitched snitches snitching snits sniveled sniveler snivelers
sniveling snivelled sniveller snivels snobbier snobbiest snobby snobs snoods snookered snookers
snooped snooper snoopers snoopier snoopiest snooping snoops snoopy snootier snootiest snootily
snoozed snoozes snoozing snored snorer snorers snores snoring snorkeled snorkels snorted snorter
snorters snorting snorts snottier snottiest snotty snouted
snouts snowballs snowbanks snowbirds snowdrops snowed snowfalls
snowier snowiest snowing snowplows snows snowshoed snowshoes snowy snubbed snubber snubbers snubbing
snubs snuffed snuffer snuffers snuffing snuffled snuffles snuffling snuffly snuffs snugged snugger
snuggest snugging snuggled snuggles snugglier snuggling snuggly snugly
snugs soaked soaker soaking soakings soaks soapboxes
soaped soapier soapiest soapily soaping soaps soapy soared soarer soaring soars sobbed sobbing
sobered soberer soberest sobering soberly sobers sobs sociables sociably socially socials societies
socked socketed socketing sockets socking socks sodas sodded soddenly sodding sods sofas softbacks
softballs softened softener softeners softening softens softer softest softly softwoods softy
soggier soggiest soggily soiled soiling soils soirees sojourned sojourns solaced solaces solacing
soldered solderer solderers soldering solders soldiered soldierly soldiers soled solely solemner
solemnest solemnly soles solicited solicits solider solidest solidly solids soling solitudes soloed
soloing soloists solos solstices solubles solutions solved
solvents solver solvers solves solving somberer somberest
somberly sombreros someones sometimes somewhats sonars sonatas songbirds songbooks songs sonics
sonnets sonny sons sooner soonest soothed soother soothers soothes soothing sootier sootiest sooty
sopped soppier soppiest sopping soppy sopranos sops sorbets sorcerers sorceries sordidly sorely
sorer sores sorest sorrels sorrier sorriest sorrily sorrowed sorrower sorrowing sorrows sorted
sorter sorters sortied sortieing sorties sorting sorts souffles souks soulfully souls sounded
sounder sounders soundest sounding soundings soundly sounds
souped soupier soupiest souping soups soupy
sourced sources sourcing soured sourer sourest souring sourly sours soused souses sousing souther
southerns southpaws souvenirs sowed sower sowers sowing
sowings sows soybeans spaced spacer spacers spaces
spacing spacings spaded spades spading spammed spammer
spammers spamming spams spangled spangles spangling
spangly spaniels spanned spanners spanning spans spared sparely sparer sparers spares sparest
sparing sparked sparkier sparkiest sparking sparkled
sparkles sparklier sparkling sparkly sparks sparky
sparred sparring sparrows spars sparsely sparser sparsest spas spasms spates spatially spats spatted
spattered spatters spatting spatulas spawned spawner spawning spawns spayed spaying spays speaker
speakers speaking speaks speared spearing spears specially specials specifics specified specifies
specimens specked specking speckled speckles speckling specks specs specters speeches speeded
speeder speeders speedier speediest speedily speeding speeds speedways speedy spelled speller
spellers spelling spellings spells spender spenders spending
spends spewed spewer spewers spewing spews
spheres sphinxes spiced spices spicier spiciest spicily spicing spicy spidering spiders spidery
spied spieled spieling spiels spies spiffier spiffiest spigots spiked spikes spikier spikiest
spiking spiky spilled spiller spilling spills spillways
spinaches spinally spinals spindled spindles spindlier
spindling spindly spines spinets spinier spiniest spinner spinners spinning spins spiny spiraled
spiraling spiralled spirally spirals spired spires spirited spiriting spirits spiry spited spites
spitfires spiting spits spitted spitter spitters spitting
splashed splashes splashier splashing splashy splats
splatted splatters splatting splayed splaying splays spleens splendors spliced splicer splicers
splices splicing splinted splinters splinting splints splits splitter splitters splitting splotched
splotches splurged splurges splurging splutters spoiled spoiler spoilers spoiling spoils spoked
spokes sponged sponger spongers sponges spongier spongiest sponging spongy sponsored sponsors
spoofed spoofer spoofers spoofing spoofs spooked spookier spookiest spooking spooks spooky spooled
spooler spoolers spooling spools spooned spoonfuls spooning spoons spoored spooring spoors spored
spores sporing sported sporter sportier sportiest sporting sports sporty spots spotted spotter
spotters spottier spottiest spottily spotting spotty spouses spouted spouter spouting spouts
sprained spraining sprains sprats sprawled sprawling sprawls sprayed sprayer sprayers spraying
sprays spreader spreaders spreading spreads spreed spreeing sprees sprier spriest sprigged sprigging
sprigs springer springers springier springing springs
springy sprinkled sprinkles sprinted sprinter sprinters
sprinting sprints sprites spritzed spritzer spritzers spritzes spritzing sprockets sprouted
sprouting sprouts spruced sprucely sprucer spruces sprucest sprucing spryly spudded spudding spuds
spumed spumes spumier spumiest spuming spumy spunkier spunkiest
spunky spurned spurner spurning spurns spurred spurring spurs
spurted spurting spurts sputtered sputters spying squabbled squabbles squabs squadded squadding
squadrons squads squalidly squalled squalling squalls squally squalors squanders squared squarely
squarer squares squarest squaring squashed squashes squashing squashy squatly squats squatted
squatter squatters squattest squatting squawked squawker squawkers squawking squawks squeaked
squeaker squeakers squeakier squeaking squeaks squeaky
squealed squealer squealers squealing squeals squeegeed
squeegees squeezed squeezes squeezing squelched squelches squibbed squibbing squibs squidded
squidding squids squiggled squiggles squiggly squinted squinter squintest squinting squints squired
squirely squires squiring squirmed squirmier squirming
squirms squirmy squirrels squirted squirter squirting
squirts squished squishes squishier squishing squishy stab
stabbed stabber stabbers stabbing stabbings stabled stabler
stables stablest stabling stably stabs staccatos stacked stacker stacking stacks stadiums staffed
staffer staffers staffing staffs staged stager stages
staggered staggers stagier stagiest staging stagings
stagnated stagnates stags stagy staider staidest staidly stained stainer staining stains stairs
stairways staked stakes staking staled stalely staler stales stalest staling stalked stalker
stalkers stalking stalks stalled stalling stallions stalls stalwarts stamens stammered stammers
stamped stampeded stampedes stamper stampers stamping
stampings stamps stances standards stander standers
standing standings standoffs standouts stands stanzaed
stanzas stapled stapler staplers staples stapling
starched starches starchier starching starchy stardoms
stared starer starers stares stargazed stargazes
staring starker starkers starkest starkly starlets starlings starred starrier starriest starring
starry stars started starter starters starting startled startles startling starts starved starves
starving stashed stashes stashing stated statelier stately
stater states statics stating stationed stations
statued statues statures statuses statutes staunched
stauncher staunches staunchly staved staves staving
stayed stayer stayers staying stays steadied steadier steadies steadiest steadily steads steadying
steaks stealer stealing steals steamed steamer steamers steamier steamiest steamily steaming steams
steamy steeds steeled steelier steeliest steeling steels steely steeped steeper steepest steeping
steepled steeples steeply steeps steered steerer steering steers steins stemmed stemming stems
stenches stenciled stencils stepped stepper steppers steppes stepping steps stepsons stereos
sterilely sterner sternest sternly sterns stets stetted stetting stewarded stewards stewed stewing
stews sticker stickers stickier stickiest stickily sticking sticklers sticks sticky sties stiffed
stiffened stiffens stiffer stiffest stiffing stiffly stiffs stifled stifler stifles stifling stigmas
stiles stilettos stilled stiller stillest stilling stills stilted stilting stilts stinger stingers
stingier stingiest stingily stinging stingrays stings stingy stinker stinkers stinkier stinkiest
stinking stinks stinky stinted stinter stinting stints stipends stippled stipples stippling stirred
stirrer stirrers stirring stirrings stirrups stirs
stitched stitcher stitches stitching stoats stockaded
stockades stocked stocker stockers stockier stockiest
stockily stocking stockings stockpots stocks stocky
stodgier stodgiest stodgily stoics stoked stoker stokers stokes stoking stoles stolider stolidest
stolidly stomached stomachs stomped stomper stompers stompier stompiest stomping stomps stompy
stoned stoner stoners stones stonier stoniest stonily stoning stony stooges stools stooped stooping
stoops stopgaps stopovers stoppages stopped stopper stoppers stopping stops storages stored storer
stores storeys storied stories storing storks stormed stormer stormers stormier stormiest stormily
storming storms stormy stouter stoutest stoutly stouts stoves stowaways stowed stowing stows
straddled straddles straggled straggles straggly straights strained strainer strainers straining
strains straitly straits stranded stranding strands strangely
stranger strangest strangle strangled strangles strapped
strapping straps strawed strawing straws strawy strayed strayer straying strays streaked streaker
streakers streakier streaking streaks streaky streamed
streamer streamers streaming streams streets strengths
stressed stresses stressing stretched stretches strewed strewer strewing strews stricter strictest
strictly strider strides striding striker strikers
strikes striking stringed stringer stringers stringier
stringing strings stringy striped striper stripes stripier stripiest striping stripped stripping
strips stripy strived striver strivers strives striving
strivings strobes stroked strokes stroking strolled
stroller strollers strolling strolls stronger strongest strongly stropped stropping stroppy strops
strudels struggled struggles strummed strummer strummers strumming strums struts strutted strutter
strutting stubbed stubbier stubbiest stubbing stubbled
stubbles stubblier stubbly stubby stubs stuccoed
stuccoes stuccoing studded studding students studied studier studiers studies studios studly studs
studying stuffed stuffer stuffier stuffiest stuffily
stuffing stuffings stuffs stuffy stumbled stumbles
stumbling stumped stumper stumpers stumpier stumpiest stumping stumps stumpy stunned stunner
stunners stunning stuns stunted stunting stunts stupefied stupefies stupid stupider stupidest
stupidly stupids stupors sturdier sturdiest sturdily sturgeons stuttered stutters styled styler
stylers styles styling stylings stylishly stylists
stylized stylizes stylizing styluses stymied stymieing
stymies suavely suaver suavest subbed subbing subdued subduer subdues subduing subjected subjects
sublets sublimed sublimely sublimes subliming submerged submerges submits submitted submitter
subplots subs subsets subsided subsides subsidies subsiding subsisted subsists subsoils subtexts
subtitled subtitles subtler subtlest subtly subtotals subtracts suburbans suburbs subverted subverts
subways succeeded succeeds successes succumbed succumbs suck sucked sucker suckers sucking sucks
suctioned suctions suddenly sudsier sudsiest sudsy sued suer suers sues suety suffered sufferer
sufferers suffering suffers sufficed suffices sufficing suffixed suffixes suffixing suffused
suffuses suffusing sugared sugarier sugariest sugaring sugars sugary suggested suggests suing
suitably suitcases suited suites suiting suitors suits sulfured sulfuring sulfurs sulked sulkier
sulkiest sulkily sulking sulks sulky sullener sullenest sullenly sullied sullies sullying sulphured
sulphurs sultanas sultans sultrier sultriest sultrily sumacs summaries summarily summed summered
summering summers summery summing summits summoned summoner summoners summoning summons sumos sumps
sums sunbathed sunbathes sunbeams sunblocks sunburned sunburns sunbursts sundaes sundered sundering
sunders sundials sundowns sundries sunfishes sunlamps sunned sunnier sunniest sunning sunny sunrises
sunroofs suns sunsets sunshades sunspots suntanned suntans superber superbest superbly superiors
supers supinely supped suppers supping supplants supplely suppler supplest supplied supplier
suppliers supplies supplying supported supports supposed supposes supposing supremely sups surely
surer surest sureties surfaced surfaces surfacing surfed surfeited surfeits surfer surfers surfing
surfs surged surgeons surgeries surges surging surlier surliest surlily surmised surmises surmising
surmounts surnamed surnames surpassed surpasses surpluses surprised surprises surrounds surtaxed
surtaxes surtaxing surveyed surveying surveyors surveys survivals survived survives surviving
survivors suspected suspects suspended suspends sustained sustains sutured sutures suturing sveltely
svelter sveltest swabbed swabbing swabs swaddled swaddles swaddling swagged swaggered swaggers
swagging swags swains swallowed swallows swamis swamped swampier swampiest swamping swamps swampy
swanked swanker swankest swankier swankiest swankily swanking swanks swanky swanned swanning swans
swapped swapper swappers swapping swaps swarded swards
swarmed swarmer swarmers swarming swarms swarthier
swatches swathed swathes swathing swaths swats swatted swatter swatters swatting swayed swaying
sways swearer swearers swearing swears sweated sweater sweaters sweatier sweatiest sweatily sweating
sweats sweaty sweeper sweepers sweeping sweepings sweeps
sweetened sweetens sweeter sweetest sweeties sweetly
sweets swelled sweller swellest swelling swellings swells
sweltered swelters swerved swerves swerving swifter
swiftest swiftly swifts swifty swigged swigger swiggers swigging swigs swilled swilling swills
swimmer swimmers swimming swims swimsuits swindled swindles swindling swines swinger swingers
swingier swinging swings swingy swiped swipes swiping swirled swirlier swirliest swirling swirls
swirly swished swisher swishes swishest swishier swishing swishy switched switcher switchers
switches switching swiveled swiveling swivelled swivels swizzled swizzles swizzling swooned swooning
swoons swooped swooping swoops swooshed swooshes swooshing swords sycamores syllables sylphs symbols
symptoms synced syncing syncs syndromes synergies synods synonyms syntaxes syringed syringes
syringing syrups syrupy systems
tabbed tabbies tabbing tabled tables tabletops tablets tabling tabloids tabooed tabooing taboos tabs
tabularly tabulated tabulates tacitly tacked tacker tackers tackier tackiest tacking tackled tackler
tacklers tackles tackling tacks tacky tacos tactfully tactics tactilely tadpoles taffetas taffies
tagged tagger taggers tagging tags tailbacks tailed
tailgated tailgates tailing tailings tailored tailoring
tailors tailpipes tails tailspins tailwinds tainted tainting taints takeaways takeoffs takeouts
takeovers taker takers takes taking takings talented
talents tales talismans talked talker talkers talkier
talkiest talking talks talky taller tallest tallied tallier talliers tallies tallowy tallying
taloned talons tamales tamarinds tamed tamely tamer tamers tames tamest taming tamped tampered
tamperer tamperers tampering tampers tamping tamps tandems tangents tangibles tangibly tangier
tangiest tangled tangles tangling tangoed tangoing tangos tangs tangy tankards tanked tanker tankers
tankfuls tanking tanks tanned tanner tanneries tanners tannest tanning tannins tans tansies tantrums
taped tapered taperer tapering tapers tapes taping tapings
tapiocas tapirs tapped tapper tappers tapping tappings
taproots taps tardier tardiest tardily tared tares targeted targeting targets tariffed tariffing
tariffs taring tarmacs tarnished tarnishes tarns taros tarots tarps tarragons tarred tarried tarrier
tarries tarriest tarring tarrying tars tartans tartars tarted tarter tartest tartier tartiest
tartily tarting tartly tarts tarty tasked tasking tasks tasseled tasseling tasselled tassels tasted
taster tasters tastes tastier tastiest tastily tasting
tastings tasty tattered tattering tatters tattled
tattler tattlers tattles tattling tattooed tattooer tattooers tattooing tattoos taunted taunter
taunters taunting taunts tauter tautest tautly taverns tawdrier tawdriest tawdrily tawnier tawniest
taxables taxably taxations taxed taxer taxers taxes taxicabs taxied taxiing taxing taxis taxpayers
teacakes teacher teachers teaches teaching teachings teacups
teahouses teaks teals teamed teaming teammates
teams teapots teardrops teared tearfully tearier teariest tearing tearooms tears teary teas teased
teasels teaser teasers teases teasing teaspoons teatimes techs techy teddies tediously teed teeing
teemed teeming teems teenaged teenier teeniest teens teepees tees teetered teetering teeters teethed
teethes teething telegrams televised televises telexed telexes
telexing teller tellers telling tellings tells
telltales telly temped tempered tempering tempers tempests temping templated templates temples
tempos temps tempted tempter tempters tempting tempts tenably tenancies tenanted tenanting tenants
tended tendered tenderer tenderest tendering tenderly tenders tending tendons tendrils tends
tenements tenets tenner tenners tenoned tenoning tenons tenors tenpins tens tensed tensely tenser
tenses tensest tensing tensioned tensions tentacled tentacles tented tenter tenthly tenths tenting
tents tenuously tenured tenures tenuring tepees tepidly tequilas termed terminals terming termites
termly terms terns terraced terraces terracing terrains terrapins terribly terriers terrified
terrifies terror terrors tersely terser tersest tested tester testers testier testiest testified
testifies testily testing tests testy tethered tethering tethers textbooks texted texter texters
textiles texting texts textually textured textures texturing thanes thanked thanking thanks thatched
thatcher thatchers thatches thatching thawed thawing thaws theaters theatres thees thefts theirs
thematics themed themes theming theorems theories theorized theorizes therapies thermally thermals
thermoses thespians thetas thickened thickens thicker thickest thicketed thickets thickly thieved
thieving thighs thimbles things thingy thinker thinkers thinking thinks thinly thinned thinner
thinners thinnest thinning thinnings thins thirdly thirds
thirsted thirstier thirsting thirsts thirsty thirteens
thirties thistles thong thonged thongs thoraxes thorned thornier thorniest thorns thorny thoughts
thous thousands thralled thralling thralls thrashed thrasher thrashers thrashes thrashing threaded
threader threaders threading threads thready threatens threats threes threshed thresher threshers
threshes threshing thriftier thrifts thrifty thrilled
thriller thrillers thrilling thrills thrived thrives
thriving throated throatier throats throaty throbbed
throbber throbbers throbbing throbs throned thrones
thronged thronging throngs throttled throttles thrower throwers throwing throws thrummed thrumming
thrums thrushes thruster thrusters thrusting thrusts thudded thudding thuds thug thugs thumbed
thumbing thumbs thumped thumper thumping thumps thundered thunders thusly thwacked thwacker
thwackers thwacking thwacks thwarted thwarter thwarting thwarts thymes thyroids tiaras tibias ticked
ticker tickers ticketed ticketing tickets tickety ticking tickled tickler ticklers tickles tickling
ticks tics tidally tidbits tided tides tidied tidier tidies tidiest tidily tiding tidying tied
tiered tiers ties tiffed tiffing tiffs tigers tightened tightens tighter tightest tightly tights
tightwads tigresses tildes tiled tiler tilers tiles
tiling tilings tilled tiller tillers tilling tills
tilted tilters tilting tilts timbered timbering timbers
timbres timed timelier timeliest timelines timely timeouts
timer timers times timider timidest timidly timing
timings tinctured tinctures tines tinged tingeing tinges
tinging tingled tingles tinglier tingliest tingling tinglings
tingly tings tinier tiniest tinkered tinkerer
tinkerers tinkering tinkers tinkled tinkles tinkling tinklings
tinkly tinned tinnier tinniest tinnily tinning
tinny tins tinseled tinseling tinselled tinselly tinsels tinsmiths tinted tinting tints tipped
tipper tippers tipping tips tipsier tipsiest tipsily tiptoed tiptoeing tiptoes tiptops tirades tired
tires tiring tissues titans tithed tither tithers
tithes tithing tithings titled titles titling tittered
tittering titters tizzies toads toady toasted toaster toasters toastier toastiest toasting toasts
toasty tobaccos toboggans toddies toddled toddler toddlers toddles toddling toed toeholds toeing
toenails toes toffees tofus togaed togas toggled toggles toggling toiled toiler toilers toilet
toileted toileting toilets toiling toils tokens tolerably tolerated tolerates tolled tollgates
tolling tolls tomahawks tomatoes tombed tombing tomboys tombs tomcats tomes tomorrows tonally toned
toner toners tones tonged tonging tongued tongues tonguing tonics tonier toniest toning tonnages
tonner tonnes tons tonsils tony toolbars toolboxes tooled tooling toolkits tools tooted tooter
tooters toothed toothier toothiest toothily toothy tooting toots topazes topcoats topiaries
topically topics topknots topmasts topped topper toppers
topping toppings toppled topples toppling tops
topsails topsides topspins toques torched torches torching tormented torments tornadoes torpedoed
torpedoes torpedos torpidly torpors torqued torques torquing torrents torridly torsos tortes
tortillas tortoises torts torture tortured tortures torturing toruses tossed tosser tossers tosses
tossing totaled totaling totalled totalling totally totals toted totems totes toting tots totted
tottered totterer totterers tottering totters totting toucans touched toucher touchers touches
touchier touchiest touchily touching touchy toughed toughened toughens tougher toughest toughing
toughly toughs toupees toured tourer tourers touring tourisms tourists tourneyed tourneys tours
tousled tousles tousling touted touter touting touts towards towboats towed toweled toweling
towelled towelling towels towered towering towers towing towlines towns townships towpaths towropes
tows toxics toxins toyed toying toys traced tracer
tracers traces tracing tracings tracked tracker trackers
tracking tracks tractions tractors tracts traded trader traders trades trading traffics tragedies
tragedy trailed trailer trailers trailing trails trained
trainees trainer trainers training trainings trains
traipsed traipses traipsing traitors traits trammed tramming tramped tramper trampers tramping
trampled tramples trampling tramps trams tramways trances transacts transfers transited transits
transmits transoms trapdoors trapezes trapped trapper
trappers trapping trappings traps trashed trashes
trashier trashiest trashing trashy trauma traumas travailed travails traveled traveler travelers
traveling travelled traveller travels traversed traverses trawled trawler trawlers trawling trawls
trays treacly treading treadled treadles treadling treads treasons treasured treasures treated
treaties treating treatises treats trebled trebles trebling treed treeing trees treetops trefoils
trekked trekker trekkers trekking treks trellised trellises trembled trembles trembling trembly
tremolos tremors trenched trencher trenchers trenches trenching trended trendier trendiest trendily
trending trends trendy tresses trestles trey triads triaged triages triaging trialed trialing trials
triangles tribally tribes tribunals tribunes tributed tributes tricepses tricked tricker trickers
trickier trickiest trickily tricking trickled trickles trickling tricks tricky tricycles tridents
tried trier triers tries trifled trifler triflers trifles trifling triggered triggers trikes
trilbies trilled trilling trillions trills trilogies trimly trimmed trimmer trimmers trimmest
trimming trimmings trims trinities trinkets trios tripled
triples triplets tripling triply tripods tripped
tripper trippers tripping trips triptychs tritely triter tritest triumphed triumphs trivets
trivially trolled trolleys trolling trolls trombones trooped trooper troopers trooping troops tropes
trophies tropics troths trots trotted trotter trotters trotting troubled troubles troubling troughs
trounced trounces trouncing trouped trouper troupers troupes trouping trouts troves troweled
troweling trowelled trowels troys truancies truanted truanting truants truces trucked trucker
truckers trucking trucks trudged trudges trudging trued truer trues truest truffles truing truisms
trumped trumpeted trumpets trumping trumps truncated truncates trundled trundles trundling trunked
trunking trunks trussed trusses trussing trusted trustees trustier trustiest trusting trusts trusty
truths trying tryouts trysted trysting trysts tsars tsunamis tubas tubbier tubbiest tubby tubed
tubers tubes tubing tubs tucked tucker tuckers tucking tucks tufted tufter tufters tufting tufts
tufty tugboats tugged tugging tugs tuitions tulips tulles tumbled tumbler tumblers tumbles tumbling
tummies tumults tunas tundras tuned tunefully tuner
tuners tunes tunics tuning tunings tunneled tunneler
tunnelers tunneling tunnelled tunneller tunnels turbaned turbans turbines turbos turbots tureens
turfed turfier turfiest turfing turfs turfy turgidly turkeys turmerics turmoils turncoats turned
turner turners turning turnings turnips turnkeys turnoffs
turnouts turnovers turnpikes turns turreted turrets
turtles tusked tusker tuskers tusking tusks tussled tussles tussling tussocks tutored tutorials
tutoring tutors tutus tuxedoes tuxedos twaddled twaddles twaddling twanged twangier twangiest
twanging twangs twangy twas tweaked tweaker tweakers tweaking tweaks tweedier tweediest tweeds
tweedy tweer tweest tweeted tweeter tweeters tweeting tweets twelfths twelves twenties twerps
twiddled twiddles twiddling twiddly twigged twiggier twiggiest twigging twiggy twigs twilights
twilled twilling twills twined twiner twiners twines twinged twinges twinging twining twinkled
twinkles twinklier twinkling twinkly twinned twinning
twins twirled twirler twirlers twirlier twirliest
twirling twirls twirly twisted twister twisters twistier twistiest twisting twists twisty twitched
twitches twitchier twitching twitchy twits twitted twittered
twitters twitting twos twosomes tycoons tykes
typecasts typed typefaces types typesets typhoons typically typified typifies typifying typing
typists typos tyrannies tyrants tyred tyres tyros tzars
udders uglier ugliest uglily ugly ukuleles ulcer ulcers ultras umbers umbrages umbras umbrellas
umlauted umlauting umlauts umpired umpires umpiring unawares unbarred unbarring unbars unbending
unbends unbinding unbinds unblocked unblocks unbolted unbolting unbolts unbounded unbuckled
unbuckles unburdens unbuttons uncannier uncannily uncapped
uncapping uncaps unchained unchains uncivilly
unclasped unclasps uncleaned uncleanly uncleared unclearly uncles uncloaked uncloaks unclogged
unclogs uncoiled uncoiling uncoils uncorked uncorking uncorks uncoupled uncouples uncouthly
uncovered uncovers uncrossed uncrosses uncurled uncurling uncurls underarms undercuts underdogs
undergoes underlies underseas undertows undoes undoing
undoings undressed undresses undulated undulates
unearthed unearthly unearths uneasier uneasiest uneasily unequaled unequally unevenly unfairer
unfairest unfairly unfastens unfits unfitted unfitting
unfolded unfolding unfolds unfreezes unfunnier unfurled
unfurling unfurls unhanded unhanding unhands unhandy
unhappier unhappily unhinged unhinges unhinging unhitched
unhitches unholier unholiers unholiest unhooked unhooking unhooks unicorns unicycled unicycles
unified unifier unifiers unifies uniformed uniformly uniforms unifying unions uniquely uniquer
uniquest unisons united unites unities uniting units universes unjustly unkinder unkindest unkindly
unknowns unlaced unlaces unlacing unlatched unlatches unlearned unlearns unleashed unleashes
unlikely unloaded unloading unloads unlocked unlocking
unlocks unluckier unluckily unmakes unmaking unmasked
unmasking unmasks unnerved unnerves unnerving unpacked unpacker unpackers unpacking unpacks unpicked
unpicking unpicks unpinned unpinning unpins unplugged unplugs unquietly unquoted unquotes unquoting
unraveled unravels unresting unriper unripest unrolled unrolling unrolls unrulier unruliest
unsaddled unsaddles unsafely unsafer unsafest unscrewed unscrews unsealed unsealing unseals unseated
unseating unseats unsettled unsettles unsolder unsoundly unstably untangled untangles untidied
untidier untidies untidiest untidily untidying untied unties untiled untruer untruest untruths
untwisted untwists unusually unveiled unveiling unveils unwarier unwariest unwarily unwedded
unwinding unwinds unwisely unwiser unwisest unwounded unwrapped unwraps unzipped unzipping unzips
upbeats upbraided upbraids updated updater updates updating updrafts upended upending upends
upgraded upgrades upgrading upheavals uphills upholder upholders upholding upholds upkeeps uplands
uplifted uplifting uplifts uploaded uploading uploads uppercuts uppers uprighted uprightly uprights
uprisings uproars uprooted uprooting uproots upscaled upscales upscaling upsets upsetting upshots
upsides upstaged upstages upstaging upstarted upstarts upsurged upsurges upsurging upswings uptakes
upticks upturned upturning upturns upwardly upwards urbanely urbaner urbanest urchins urged
urgencies urgently urges urging urns usably usages used usefully uselessly user users uses ushered
ushering ushers using usuries usurped usurper usurpers usurping usurps utensils utilities utilized
utilizes utilizing utopians utopias uttered utterers uttering utterly utters uvulas
vacancies vacantly vacated vacates vacating vacations vaccines vacuously vacuumed vacuuming vacuums
vagabonds vagaries vagrantly vagrants vaguely vaguer vaguest vainer vainest vainly valances valences
vales valeted valeting valets valiantly validated validates validly valises valleys valuables
valuably valued valuer valuers values valuing valved valves valving vamoosed vamooses vamoosing
vamped vamping vampires vamps vandals vanes vanguards vanillas vanished vanishes vanishing vanities
vanned vanning vans vantages vapidly vaporized vaporizes vapors vapory vapours vapoury variables
variably variances variants varied varies varieties variously varmints varnished varnishes varsities
varying vases vassals vaster vastest vastly vasts vats vatted vatting vaulted vaulter vaulters
vaulting vaults vaunted vaunting vaunts vectored vectoring vectors veered veering veers vegans
vegetated vegetates veggies vehicles veiled veiling veils veined veining veins velds vellums velours
velveted velvets velvety venally vended vendettas vending vendors vends veneered veneering veneers
venerated venerates venially venoms vented venter venters venting vents ventured ventures venturing
venues verandahs verandas verbally verbals verbenas verbosely verbs verdantly verdicts verged verger
vergers verges verging verier veriest verified verifier verifiers verifies verifying veritably
verities vernally versed verses versing versioned versions vertexes verticals vertigoes verves
vespers vessels vested vestiges vesting vestments vestries vests vetches veterans vetoed vetoes
vetoing vets vetted vetting vexations vexed vexes vexing viably viaducts vials vibes vibrantly
vibrated vibrates vibrating vibratos vicarages vicars viced viceroys vices vicing viciously victim
victims victories victors videoed videoing videos vied
vies viewed viewer viewers viewing viewings views
vigils vignetted vignettes vikings vilely viler vilest vilified vilifies vilifying villages villains
villas vinegared vinegars vines vineyards vintages vintners vinyls violas violate violated violates
violating violence violences violently violets violins viols vipers virally vireos virtually virtues
virtuosos viruses visaed visages visaing visas viscounts viscously vised vises visibly vising
visioned visioning visions visited visiting visitors visits visored visors vistas visually visuals
vitally vitals vitamins vivas vivider vividest vividly vixens viziers vocalists vocalized vocalizes
vocally vocals vocations vodkas vogues voiced voices voicing voided voiding voids voiles volatiles
volcanoes voles volitions volleyed volleyer volleyers volleying volleys voltages volts volubly
volumes voodooed voodooing voodoos vortexes voted voter voters votes voting votively vouched
vouchers vouches vouching vowed vowels vowing vows voyaged voyager voyagers voyages voyaging
vulgarer vulgarest vulgarly vultures
wackier wackiest wadded wadding waddled waddles waddling waddy waded wader waders wades wading wadis
wads wafers waffled waffler wafflers waffles waffling wafted wafters wafting wafts waged wagered
wagerer wagerers wagering wagers wages wagged wagging waggishly waggled waggles waggling waging
wagoner wagoners wagons wags wagtails waifs wailed
wailer wailers wailing wailings wails wains wainscots
waisted waists waited waiter waiters waiting waits waived waiver waivers waives waiving waked
wakefully wakened wakening wakens wakes waking waled wales waling walked walker walkers walking
walkouts walkovers walks walkways wallabies walled wallets walleyed walleyes walling walloped
walloping wallops wallowed wallowing wallows walls wally walnuts walruses waltzed waltzer waltzers
waltzes waltzing wandered wanderer wanderers wandering wanders wands waned wanes wangled wangler
wanglers wangles wangling waning wanner wannest wanted
wanting wantoned wantoning wantonly wantons wants warbled
warbler warblers warbles warbling warblings warded wardens
warder warders warding wardrobes wards wares
warhorses warier wariest warily warlocks warlords warmed warmer warmers warmest warming warmly warms
warned warning warnings warns warpaths warped warping
warps warranted warrants warred warrens warring
warriors wars warships warthogs wartier wartiest wartimes warts warty washables washbowls washed
washer washers washes washier washiest washing washings
washouts washrooms washtubs washy waspishly wasps
wassailed wassails wastages wasted waster wasters wastes wasting wastrels watchdogs watched watcher
watchers watches watching waterbeds watered waterier
wateriest watering waterings waters waterways watery
wattages wattled wattles wattling watts wavebands waved waveforms wavelets wavered waverer waverers
wavering wavers waves wavier waviest waving wavy waxed waxes waxier waxiest waxing waxwings waxworks
waxy wayfarers waylayer waylayers waylaying waylays ways waysides waywardly weakened weakener
weakeners weakening weakens weaker weakest weaklings weakly
weals wealthier wealthy weaned weaners weaning
weans weapon weaponed weaponing weapons wearables wearer wearers wearied wearier wearies weariest
wearily wearing wears wearying weaseled weaseling weaselled weaselly weasels weathered weathers
weaved weaver weavers weaves weaving weavings webbed webbing
webbings webcams webcasts webs websites wedded wedder
wedding weddings wedged wedges wedging weds weeded
weeder weeders weedier weediest weeding weeds weedy
weekdays weekended weekends weekly weeks weeper weepers weepier weepiest weepily weeping weeps weepy
weevils wefts weighed weighing weighs weighted weightier
weighting weights weighty weirder weirdest weirdly
weirdos weirs welcomed welcomely welcomes welcoming welded welder welders welding welds welfares
welled wellheads welling wells welly welted weltered weltering welters welting welts wended wending
wends wester westerns westwards wetlands wetly wets wetted wetter wetters wettest wetting whacked
whacker whackers whacking whacks whaled whaler whalers whales whaling whammed whamming whammy whams
wharfs whatnots whats wheatears wheedled wheedles wheedling wheeled wheeler wheelers wheelies
wheeling wheels wheezed wheezes wheezier wheeziest wheezily wheezing wheezy whelked whelks whelped
whelping whelps whens wheres wherries whets whetted whetting whiffed whiffing whiffs whiled whiles
whiling whimpered whimpers whims whimsies whined whiner whiners whines whinier whiniest whining
whinnied whinnies whinnying whiny whipcords whipped
whipper whippers whippets whipping whippings whips
whipsawed whipsaws whirled whirling whirls whirly whirred whirring whirs whisked whiskered whiskers
whiskeys whiskies whisking whisks whispered whispers whistled whistles whistling whitecaps whited
whitely whitened whitener whiteners whitening whitens whiteouts whiter whites whitest whiting whits
whittled whittles whittling whizzed whizzes whizzing whodunits wholes whooped whoopees whooper
whoopers whooping whoops whooshed whooshes whooshing whoppers whorled whorls wickeder wickedest
wickedly wickers wickets wicking wicks widely widened widener wideners widening widens wider widest
widgets widowed widower widowers widowing widows widths wielded wielder wielders wielding wields
wieners wifely wigged wigging wiggled wiggler wigglers wiggles wigglier wiggliest wiggling wiggly
wigs wigwams wikis wildcats wilder wildest wildfires wilding wildly wilds wiled wiles wilfully
wilier wiliest wilily wiling willed willfully willing willowed willowing willows willowy wills willy
wilted wilting wilts wily wimped wimpier wimpiest wimping wimpled wimples wimpling wimps wimpy
winced winces winched wincher winches winching wincing windbags windburns winded winder winders
windfalls windier windiest windily winding windings
windmills windowed windowing windows windpipes winds
windsocks windsurfs windups windy wined wineries wines winged winger wingers winging wings wingspans
wingtips winier winiest wining winked winker winkers winking winkled winkler winklers winkles
winkling winks winner winners winning winnings winnowed
winnower winnowers winnowing winnows wins winsomely
wintered winterer wintering winters wintrier wintriest winy wiped wiper wipers wipes wiping wired
wirer wires wiretaps wirier wiriest wiring wirings wiry
wisdoms wiseacres wised wisely wiser wises wisest
wishbones wished wisher wishers wishes wishfully wishing wishy wising wisped wispier wispiest wisps
wispy wisterias wistfully witched witches witching withdraws withed withered withering withers
withholds withing witlessly witnessed witnesses wits witted witter witters wittier wittiest wittily
witting witty wizardly wizards wobbled wobbles wobblier wobbliest wobbling wobbly woefuller woefully
woes woks wolds wolfed wolfing wolfishly wolfs womanly womb wombats wombs wondered wonderer
wondering wonders wonkier wonkiest wonks wonted wonting woodbines woodcocks woodcuts wooded woodener
woodenest woodenly woodier woodiest wooding woodlands woodpiles woods woodsheds woodsier woodsiest
woodwinds woodworks woodworms woody wooed wooer wooers woofed woofer woofers woofing woofs wooing
woolens woollens woollier woollies woolliest wools woos woozier wooziest woozily wordbooks worded
wordier wordiest wordily wording wordings wordplays words
wordy workably workbooks workdays worked worker
workers workflows working workings workloads workmates
workouts workrooms works workshops worktops workups
workweeks worldlier worldly worlds wormed wormer wormholes
wormier wormiest worming worms wormwoods wormy
worried worrier worriers worries worrying worsened worsening worsens worshiped worships worsteds
worsting worsts worthier worthiest worthily worthy woulds wounded wounder wounding wounds wracked
wracking wracks wraiths wrangled wrangles wrangling wrapped
wrapper wrappers wrapping wrappings wraps wreaked
wreaker wreaking wreaks wreathed wreathes wreathing wreaths wreckages wrecked wrecker wreckers
wrecking wrecks wrenched wrenches wrenching wrens wrested wrester wresting wrestled wrestles
wrestling wrests wretch wretched wretches wrier wriest
wriggled wriggles wrigglier wriggling wriggly wrights wringer
wringers wringing wrings wrinkled wrinkles wrinklier wrinkling
wrinkly wrists writer writers writes writhed
writhes writhing writing writings writs wronged wronger
wrongest wronging wrongly wrongs wryer wryest
xylems
yachted yachters yachting yachts yahoos yakked yakking yaks yammered yammerer yammerers yammering
yammers yams yanked yanking yanks yapped yapping yaps yardages yardarms yarded yards yarned yarning
yarns yarrows yawls yawned yawner yawners yawning yawns yeahs yearbooks yearlings yearly yearned
yearning yearnings yearns years yeasted yeastier yeastiest
yeasting yeasts yeasty yelled yelling yellowed
yellower yellowest yellowing yellows yellowy yells yelped yelping yelps yeomanly yetis yews yielded
yielder yielders yielding yields yodeled yodeler yodelers yodeling yodelled yodeller yodellers
yodelling yodels yogis yogurts yoked yokels yokes yoking yolked yolks younger youngest yours youths
yowled yowling yowls yuccas yuckier yuckiest yucky yuletides yummier yummiest yuppies yurts
zanier zanies zaniest zapped zapper zappers zappier zappiest zapping zappy zaps zealots zealously
zebras zebus zeniths zephyrs zeppelins zeroed zeroes zeroing zeros zestfully zestier zestiest zests
zesty zetas ziggurats zigzagged zigzags zillions zinced zincked zincking zincs zines zinged zinger
zingers zingier zingiest zinging zings zingy zinnias zipped zippered zippering zippers zippier
zippiest zipping zippy zips zircons zithers zits zodiacs zombies zonally zoned zones zoning
zoologies zoomed zooming zooms zoos zucchinis zygotes
