{"type":"FeatureCollection","features":[
{"type":"Feature","properties":{"name":"Lake St eastbound"},"geometry":{"type":"LineString","coordinates":[[-92.1000458,46.7899843],[-92.1000229,46.7899843],[-92.0999771,46.7899843],[-92.0987133,46.7899843],[-92.0986675,46.7899843],[-92.0974037,46.7899843],[-92.0973579,46.7899843],[-92.097335,46.7899843]]}},
{"type":"Feature","properties":{"name":"Lake St westbound"},"geometry":{"type":"LineString","coordinates":[[-92.097335,46.7900157],[-92.0973579,46.7900157],[-92.0974037,46.7900157],[-92.0986675,46.7900157],[-92.0987133,46.7900157],[-92.0999771,46.7900157],[-92.1000229,46.7900157],[-92.1000458,46.7900157]]}},
{"type":"Feature","properties":{"name":"Mill St eastbound"},"geometry":{"type":"LineString","coordinates":[[-92.1000458,46.7906139],[-92.1000229,46.7906139],[-92.0999771,46.7906139],[-92.0987133,46.7906139],[-92.0986675,46.7906139],[-92.0974037,46.7906139],[-92.0973579,46.7906139],[-92.097335,46.7906139]]}},
{"type":"Feature","properties":{"name":"Mill St westbound"},"geometry":{"type":"LineString","coordinates":[[-92.097335,46.7906454],[-92.0973579,46.7906454],[-92.0974037,46.7906454],[-92.0986675,46.7906454],[-92.0987133,46.7906454],[-92.0999771,46.7906454],[-92.1000229,46.7906454],[-92.1000458,46.7906454]]}},
{"type":"Feature","properties":{"name":"Hill St eastbound"},"geometry":{"type":"LineString","coordinates":[[-92.1000458,46.7912436],[-92.1000229,46.7912436],[-92.0999771,46.7912436],[-92.0987133,46.7912436],[-92.0986675,46.7912436],[-92.0974037,46.7912436],[-92.0973579,46.7912436],[-92.097335,46.7912436]]}},
{"type":"Feature","properties":{"name":"Hill St westbound"},"geometry":{"type":"LineString","coordinates":[[-92.097335,46.7912752],[-92.0973579,46.7912752],[-92.0974037,46.7912752],[-92.0986675,46.7912752],[-92.0987133,46.7912752],[-92.0999771,46.7912752],[-92.1000229,46.7912752],[-92.1000458,46.7912752]]}},
{"type":"Feature","properties":{"name":"1st Ave northbound"},"geometry":{"type":"LineString","coordinates":[[-92.0999771,46.7899843],[-92.0999771,46.7900157],[-92.0999771,46.7906139],[-92.0999771,46.7906454],[-92.0999771,46.7912436],[-92.0999771,46.7912752]]}},
{"type":"Feature","properties":{"name":"1st Ave southbound"},"geometry":{"type":"LineString","coordinates":[[-92.1000229,46.7912752],[-92.1000229,46.7912436],[-92.1000229,46.7906454],[-92.1000229,46.7906139],[-92.1000229,46.7900157],[-92.1000229,46.7899843]]}},
{"type":"Feature","properties":{"name":"2nd Ave northbound"},"geometry":{"type":"LineString","coordinates":[[-92.0986675,46.7899843],[-92.0986675,46.7900157],[-92.0986675,46.7906139],[-92.0986675,46.7906454],[-92.0986675,46.7912436],[-92.0986675,46.7912752]]}},
{"type":"Feature","properties":{"name":"2nd Ave southbound"},"geometry":{"type":"LineString","coordinates":[[-92.0987133,46.7912752],[-92.0987133,46.7912436],[-92.0987133,46.7906454],[-92.0987133,46.7906139],[-92.0987133,46.7900157],[-92.0987133,46.7899843]]}},
{"type":"Feature","properties":{"name":"3rd Ave northbound"},"geometry":{"type":"LineString","coordinates":[[-92.0973579,46.7899843],[-92.0973579,46.7900157],[-92.0973579,46.7906139],[-92.0973579,46.7906454],[-92.0973579,46.7912436],[-92.0973579,46.7912752]]}},
{"type":"Feature","properties":{"name":"3rd Ave southbound"},"geometry":{"type":"LineString","coordinates":[[-92.0974037,46.7912752],[-92.0974037,46.7912436],[-92.0974037,46.7906454],[-92.0974037,46.7906139],[-92.0974037,46.7900157],[-92.0974037,46.7899843]]}},
{"type":"Feature","properties":{"name":"Park Crescent"},"geometry":{"type":"LineString","coordinates":[[-92.097335,46.7906139],[-92.0970522,46.7906139],[-92.0969047,46.7906301],[-92.0967706,46.790677],[-92.096664,46.7907503],[-92.0965957,46.7908424],[-92.0965722,46.7909445],[-92.0965957,46.7910466],[-92.096664,46.7911388],[-92.0967706,46.791212],[-92.0969047,46.7912589],[-92.0970522,46.7912751],[-92.097335,46.7912752]]}}
]}
