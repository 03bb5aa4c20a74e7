firm,region,sector,staff,turnover
Ash Stores,north,retail,12,840250.00
Birch & Daughters,north,retail,4,196400.50
Cedar Quarries,north,mining,230,41870000.00
Dale Bakery,north,food,9,512300.75
Elm Dairy,north,food,58,9204100.00
Fern Books,south,retail,3,143900.00
Gorse Outfitters,south,retail,71,12655000.20
Hazel Slate,south,mining,44,6310500.00
Ivy Salt,south,mining,120,23094000.00
Juniper Mills,west,food,310,66420800.00
Kelp Kitchen,west,food,6,287650.10
Larch Tools,west,retail,17,1530000.00
