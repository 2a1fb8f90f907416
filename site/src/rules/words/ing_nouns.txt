airing babbling backing bashing bearing beating bedding bidding billing binding blessing bombing
booking briefing building bunting burning calling caning carving casing casting ceiling cleaning
clearing clipping closing coating coding coloring coming coupling covering craving crossing crowning
cutting dabbling darling dealing drawing dressing drilling dripping dropping drowning drubbing
dusting dwelling earning earring edging ending etching evening facing failing feeding feeling
fencing filing filling finding firing fitting fixing flogging flooding flooring footing forging
framing frosting glazing gleaning grading grating greeting grinding grouping hanging hatching
haunting hazing heading healing hearing helping hiding holding housing icing jotting killing
knitting lacing landing lashing leading leaning learning leaving legging letting lighting liking
lining listing living loading loathing lodging longing mailing making mapping marking mating matting
mauling meaning meeting mending molding mooring morning moulding mounting mugging mumbling musing
nestling netting offering opening ordering outing packing padding painting pairing paring parting
passing pasting paving peeling picking piercing piping placing planting plating pleading posting
pounding pressing printing probing prodding pruning pudding quilting railing rambling ranking
ranting rating raving reading ribbing rigging rising roasting roofing routing rubbing ruling
rumbling rustling sailing sampling saving saying scaling scolding scraping seating seeding serving
setting settling sewing shading shaving shearing shelling shilling shooting showing sibling siding
sighting signing sinking sitting skirting slaying soaking sounding sowing spacing spelling stabbing
staging stamping standing stirring stocking striving stuffing styling sweeping swelling tailing
taking taping tapping tasting teaching telling thinning tiling timing tingling tinkling tithing
topping tracing training trapping trimming tuning turning undoing viewing wailing warbling warning
washing watering weaving webbing wedding whipping winding winning wiring wording working wrapping
writing yearning
