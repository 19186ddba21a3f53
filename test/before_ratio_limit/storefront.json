{"product":"boot","release":"06647e71d36ff8210f064b9349ad54a1","released_at":"2027-01-07T17:48:18.605Z","shapes":[{"name":"square","layout":{"ratio":{"width":1,"height":1},"product_area":{"left":100,"top":100,"right":900,"bottom":950},"baseline":900,"labels":[]}},{"name":"tall","layout":{"ratio":{"width":2,"height":3},"product_area":{"left":100,"top":150,"right":900,"bottom":950},"baseline":900,"labels":[{"left":600,"top":30,"right":950,"bottom":120}]}},{"name":"banner","layout":{"ratio":{"width":3,"height":1},"product_area":{"left":250,"top":100,"right":750,"bottom":950},"baseline":900,"labels":[{"left":780,"top":100,"right":970,"bottom":350}]}},{"name":"social","layout":{"ratio":{"width":300,"height":157},"product_area":{"left":100,"top":100,"right":900,"bottom":950},"baseline":900,"labels":[]}}],"colors":[{"color":"red","image":"red-1.jpg","width":6000,"height":4000,"crops":{"square":{"x":2500,"y":1500,"width":1000,"height":1000},"tall":{"x":2625,"y":1388,"width":750,"height":1125},"banner":{"x":1500,"y":1500,"width":3000,"height":1000},"social":{"x":1950,"y":1411,"width":2100,"height":1099}}}]}