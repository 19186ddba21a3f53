{"product":"boot","release":"06647f70ae8e40d580591a9905293e88","released_at":"2027-01-07T18:59:34.507Z","shapes":[{"name":"square","layout":{"ratio":{"width":1,"height":1},"product_area":{"left":100,"top":100,"right":900,"bottom":950},"baseline":900,"labels":[]}},{"name":"tall","layout":{"ratio":{"width":2,"height":3},"product_area":{"left":100,"top":150,"right":900,"bottom":950},"baseline":900,"labels":[{"left":600,"top":30,"right":950,"bottom":120}]}},{"name":"banner","layout":{"ratio":{"width":3,"height":1},"product_area":{"left":250,"top":100,"right":750,"bottom":950},"baseline":900,"labels":[{"left":780,"top":100,"right":970,"bottom":350}]}}],"colors":[{"color":"red","image":"boot.jpg","width":4000,"height":3000,"crops":{"square":{"x":1500,"y":900,"width":1000,"height":1000},"tall":{"x":1625,"y":788,"width":750,"height":1125},"banner":{"x":500,"y":900,"width":3000,"height":1000}}}]}