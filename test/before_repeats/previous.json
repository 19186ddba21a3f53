{"product":"boot","release":"066481556486109b6a7c076d16bfcbb3","released_at":"2027-01-07T21:15:06.474Z","shapes":[{"name":"square","layout":{"ratio":{"width":1,"height":1},"product_area":{"left":100,"top":100,"right":900,"bottom":950},"baseline":900,"labels":[]}},{"name":"tall","layout":{"ratio":{"width":2,"height":3},"product_area":{"left":100,"top":150,"right":900,"bottom":950},"baseline":900,"labels":[{"left":600,"top":30,"right":950,"bottom":120}]}},{"name":"banner","layout":{"ratio":{"width":3,"height":1},"product_area":{"left":250,"top":100,"right":750,"bottom":950},"baseline":900,"labels":[{"left":780,"top":100,"right":970,"bottom":350}]}}],"colors":[{"color":"red","image":"two.jpg","width":4000,"height":3000,"crops":{"square":{"x":1600,"y":900,"width":1000,"height":1000},"tall":{"x":1725,"y":788,"width":750,"height":1125},"banner":{"x":600,"y":900,"width":3000,"height":1000}}}]}