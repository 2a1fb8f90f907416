angry apt beastly big bitter black blind bloody blotchy blue blunt bold bouncy brave breathy brief
bright bristly broad brown brushy buff bumpy busy cagey calm cheap chintzy chunky classy clean clear
clever close coarse cold comely comfy common cool costly courtly coy crazy crinkly crisp cruel
crumbly crummy crunchy crusty cuddly cushy cute damp dark deadly deaf dear deep dense dicey dim
dirty dopey dry dull dumb early earthly easy faint fair fast fat feisty few fierce fine firm fishy
fit flaky flashy flat flighty flirty floaty fond free fresh frosty full funky funny gangly gay geeky
gentle ghastly ghostly girly glad glitchy goodly gooey goofy grand grave gray great green grim
gritty grizzly gross grouchy grumpy gutsy handy happy hard harsh hasty haughty healthy heavy high
hip hokey homely homey horrid hot huge humble humid hungry icy intense jumpy keen kind kingly
kitschy lanky large late lax lazy lean lengthy light likely lively lonely long loose lordly loud
lovely low lowly loyal lucid lumpy lush mad manly mature mean meek messy mild moist mushy narrow
naughty near neat nerdy new nice noisy nosy numb nutty obscure odd old pale paunchy perky pink plain
plump pokey polite poor portly posh preachy pretty pricey prickly prissy proud puffy pure quaint
quick quiet quirky rare raw red remote rich ripe rough round rowdy rude sad safe saintly scarce
scary scrappy scrawny scrubby scruffy seemly severe shaky shallow shapely sharp short shrewd shrubby
shy sick silly simple sincere sketchy skinny sleazy sleek slender slick slight slim slimy sloppy
slouchy slow sly small smart smelly smooth smug snarky snotty snug snuggly soft soggy somber sore
sorry sour spare sparkly sparse spicy spindly splashy springy spunky squeaky squirmy squishy stale
starchy stark stately staunch steep stern stiff still stout strange streaky strict stringy strong
stubbly stuffy stupid sure swarthy sweaty sweet swift tall tame tan tangy tasty taut tender tense
thick thin thirsty thrifty throaty tidy tight timely touchy tough trim true twinkly twitchy ugly
uncanny unfunny unhappy unkind unlucky vague vain vast vile wacky wan warm weak wealthy weighty
weird wet white wide wild wise worldly wriggly wrinkly wry young yummy zesty
