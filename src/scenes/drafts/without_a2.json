{"storm":"AL09","time":"2027-09-14T12:00:00.000Z",
 "observed":{"lat":20.000,"lon":-60.000},"cutoff":"2027-09-14T15:00:00.000Z",
 "hours":[
  {"hour":24,"spread_km":111,"is_split":false,"groups":[
   {"position":{"lat":23.500,"lon":-60.000},"scatter_km":56,"families":3,"members":[
    {"model":"A1","family":"a","weight":2.000000,"position":{"lat":24.000,"lon":-60.000}},
    {"model":"B","family":"b","weight":1.000000,"position":{"lat":23.000,"lon":-60.000}},
    {"model":"C","family":"c","weight":1.000000,"position":{"lat":23.000,"lon":-60.000}}]}]},
  {"hour":72,"spread_km":334,"is_split":false,"groups":[
   {"position":{"lat":31.000,"lon":-60.000},"scatter_km":111,"families":3,"members":[
    {"model":"A1","family":"a","weight":2.000000,"position":{"lat":32.000,"lon":-60.000}},
    {"model":"B","family":"b","weight":1.000000,"position":{"lat":29.000,"lon":-60.000}},
    {"model":"C","family":"c","weight":1.000000,"position":{"lat":31.000,"lon":-60.000}}]}]}],
 "models":[
  {"name":"A1","family":"a","standing":"new_run",
   "run":{"start":"2027-09-14T12:00:00.000Z","arrived":"2027-09-14T14:00:01.000Z","last_hour":72},
   "passed_over":[]},
  {"name":"A2","family":"a","standing":"set_aside",
   "passed_over":[]},
  {"name":"B","family":"b","standing":"stand_in",
   "run":{"start":"2027-09-14T06:00:00.000Z","arrived":"2027-09-14T14:00:02.000Z","last_hour":72,
    "shift":{"north":-0.500,"east":0.500,"km":76}},
   "passed_over":[{"start":"2027-09-14T12:00:00.000Z",
    "reason":"was refused: it has the storm 445 km from the observed position"}]},
  {"name":"C","family":"c","standing":"new_run",
   "run":{"start":"2027-09-14T12:00:00.000Z","arrived":"2027-09-14T15:00:00.000Z","last_hour":72},
   "passed_over":[]}],
 "what_if":true}
