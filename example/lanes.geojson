{"type":"FeatureCollection","features":[
{"type":"Feature","properties":{"name":"Lake St eastbound"},"geometry":{"type":"Polygon","coordinates":[[[-92.1000458,46.79],[-92.1000458,46.7899685],[-92.097335,46.7899685],[-92.097335,46.79],[-92.1000458,46.79]]]}},
{"type":"Feature","properties":{"name":"Lake St westbound"},"geometry":{"type":"Polygon","coordinates":[[[-92.097335,46.79],[-92.097335,46.7900315],[-92.1000458,46.7900315],[-92.1000458,46.79],[-92.097335,46.79]]]}},
{"type":"Feature","properties":{"name":"Mill St eastbound"},"geometry":{"type":"Polygon","coordinates":[[[-92.1000458,46.7906297],[-92.1000458,46.7905982],[-92.097335,46.7905982],[-92.097335,46.7906297],[-92.1000458,46.7906297]]]}},
{"type":"Feature","properties":{"name":"Mill St westbound"},"geometry":{"type":"Polygon","coordinates":[[[-92.097335,46.7906297],[-92.097335,46.7906612],[-92.1000458,46.7906612],[-92.1000458,46.7906297],[-92.097335,46.7906297]]]}},
{"type":"Feature","properties":{"name":"Hill St eastbound"},"geometry":{"type":"Polygon","coordinates":[[[-92.1000458,46.7912594],[-92.1000458,46.7912279],[-92.097335,46.7912279],[-92.097335,46.7912594],[-92.1000458,46.7912594]]]}},
{"type":"Feature","properties":{"name":"Hill St westbound"},"geometry":{"type":"Polygon","coordinates":[[[-92.097335,46.7912594],[-92.097335,46.7912909],[-92.1000458,46.7912909],[-92.1000458,46.7912594],[-92.097335,46.7912594]]]}},
{"type":"Feature","properties":{"name":"1st Ave northbound"},"geometry":{"type":"Polygon","coordinates":[[[-92.1,46.7900315],[-92.0999542,46.7900315],[-92.0999542,46.7912279],[-92.1,46.7912279],[-92.1,46.7900315]]]}},
{"type":"Feature","properties":{"name":"1st Ave southbound"},"geometry":{"type":"Polygon","coordinates":[[[-92.1,46.7912279],[-92.1000458,46.7912279],[-92.1000458,46.7900315],[-92.1,46.7900315],[-92.1,46.7912279]]]}},
{"type":"Feature","properties":{"name":"2nd Ave northbound"},"geometry":{"type":"Polygon","coordinates":[[[-92.0986904,46.7900315],[-92.0986446,46.7900315],[-92.0986446,46.7912279],[-92.0986904,46.7912279],[-92.0986904,46.7900315]]]}},
{"type":"Feature","properties":{"name":"2nd Ave southbound"},"geometry":{"type":"Polygon","coordinates":[[[-92.0986904,46.7912279],[-92.0987362,46.7912279],[-92.0987362,46.7900315],[-92.0986904,46.7900315],[-92.0986904,46.7912279]]]}},
{"type":"Feature","properties":{"name":"3rd Ave northbound"},"geometry":{"type":"Polygon","coordinates":[[[-92.0973808,46.7900315],[-92.097335,46.7900315],[-92.097335,46.7912279],[-92.0973808,46.7912279],[-92.0973808,46.7900315]]]}},
{"type":"Feature","properties":{"name":"3rd Ave southbound"},"geometry":{"type":"Polygon","coordinates":[[[-92.0973808,46.7912279],[-92.0974267,46.7912279],[-92.0974267,46.7900315],[-92.0973808,46.7900315],[-92.0973808,46.7912279]]]}},
{"type":"Feature","properties":{"name":"Park Crescent"},"geometry":{"type":"Polygon","coordinates":[[[-92.097335,46.7906297],[-92.097335,46.7905982],[-92.097051,46.7905982],[-92.0968976,46.7906151],[-92.0967571,46.7906643],[-92.0966455,46.790741],[-92.0965739,46.7908375],[-92.0965492,46.7909445],[-92.0965739,46.7910515],[-92.0966455,46.7911481],[-92.0967571,46.7912247],[-92.0968976,46.7912739],[-92.097051,46.7912908],[-92.097335,46.7912909],[-92.097335,46.7912594],[-92.0970534,46.7912594],[-92.0969118,46.791244],[-92.096784,46.7911992],[-92.0966826,46.7911296],[-92.0966175,46.7910418],[-92.0965951,46.7909445],[-92.0966175,46.7908472],[-92.0966826,46.7907595],[-92.096784,46.7906898],[-92.0969118,46.7906451],[-92.0970534,46.7906297],[-92.097335,46.7906297]]]}}
]}
