airings apter aptest babblings backings bashings bearings beastlier beatings beddings biddings
billings bindings blessings blotchier bombings bookings breathier briefings bristlier brushiest
buffest buildings buntings burnings cagier cagiest callings canings carvings casings castings chai
chia chintzier cleanings clearings clippings closings coatings codings colorings comelier comeliest
comings costlier costliest couplings courtlier coverings cravings crinklier crossings crownings
crumblier crummier crummiest crummy crunchier crybaby cushier cushiest cushy cuttings dabblings
deadlier deadliest dealings dicier diciest dopey dopier dopiest drawings dressings drillings
drippings droppings drownings drubbings dryest dustings dwellings earnings earthlier edgings emoji
endings etchings facings failings feedings feelings fencings filings fillings findings firings
fittings fixings flightier flirtier flirtiest floatier floatiest floggings floodings floorings
footings forgings framings frostings ganglier gangliest gayer gayest ghastlier ghostlier girlier
girliest glazings gleanings glitchier goodlier goodliest gooier gooiest gradings gratings greetings
grindings grizzlier grouchier groupings hangings hatchings haughtier hauntings hazings headings
healings healthier hearings helpings hidings hokier hokiest holdings homelier homeliest homier
homiest horrider horridest housings humider humidest icings intenser intensest jottings killings
kinglier kingliest kitschier knittings lacings landings lashings leadings leanings learnings
leavings leggings lengthier lettings lightings likelier likeliest likings linings listings livelier
liveliest livings loadings loathings lodgings lonelier loneliest longings lordlier lordliest
lovelier loveliest lowlier lowliest loyaler loyalest lucider lucidest mailings makings manlier
manliest mappings markings matings mattings maulings meanings meetings mendings moldings moorings
mouldings mountings muggings mumblings musings naughtier nestlings nettings obscurer obscurest
offerings older oldest openings orderings packings paddings paintings pairings parings partings
passings pastings paunchier pavings peelings pickings piercings pipings placings plantings platings
pleadings pokey portlier portliest postings poundings preachier pressings pricier priciest pricklier
printings prissier prissiest prissy probings proddings prunings quiltings railings ramblings ramen
rankings rantings ratings ravings readings ribbings riggings risings roastings roofings routings
rubbings rulings rumblings rustlings sailings saintlier samplings savings sayings scalings scoldings
scrapings scrappier scrawnier scrubbier scruffier seatings seedings seemlier seemliest servings
settings settlings sewings shadings shallower shapelier shavings shearings shellings shootings
showings shrubbier shyer shyest sidings sightings signings sincerer sincerest sinkings sittings
sketchier skirtings slayings sleazier sleaziest sleazy slenderer slouchier slyer slyest snarkier
snarkiest snarky snottier snottiest snotty snugglier snuggly soakings somberer somberest soundings
sowings spacings sparklier spellings spindlier splashier springier spunkier spunkiest spunky
squeakier squirmier squishier stabbings stagings stampings standings starchier statelier stauncher
stirrings stockings stranger strangest streakier stringier strivings stubblier stuffings stylings
swarthier sweepings swellings tailings takings tapings tappings tastings teachings tellings
thinnings thirstier thriftier throatier tilings timelier timeliest timings tinglings tinklings
tithings toppings tracings trainings trappings trimmings tunings turnings twinklier twitchier
uncannier undoings unfunnier unhappier unluckier viewings wailings wanner wannest warblings warnings
washings waterings wealthier weavings webbings weddings weightier whippings windings winnings
wirings wordings workings worldlier wrappings wrier wriest wrigglier wrinklier writings wryer wryest
yearnings
