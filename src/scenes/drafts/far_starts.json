{"storm":"AL09","time":"2027-09-14T12:00:00.000Z",
 "observed":{"lat":20.000,"lon":-60.000},"cutoff":"2027-09-14T15:00:00.000Z",
 "hours":[
  {"hour":24,"spread_km":178,"is_split":false,"groups":[
   {"position":{"lat":23.775,"lon":-60.000},"scatter_km":58,"families":4,"members":[
    {"model":"A","family":"a","weight":1.000000,"position":{"lat":24.000,"lon":-60.000}},
    {"model":"B","family":"b","weight":1.000000,"position":{"lat":23.000,"lon":-60.000}},
    {"model":"C","family":"c","weight":1.000000,"position":{"lat":23.500,"lon":-60.000}},
    {"model":"D","family":"d","weight":1.000000,"position":{"lat":24.600,"lon":-60.000}}]}]},
  {"hour":48,"spread_km":122,"is_split":false,"groups":[
   {"position":{"lat":27.033,"lon":-60.000},"scatter_km":42,"families":3,"members":[
    {"model":"A","family":"a","weight":1.000000,"position":{"lat":27.000,"lon":-60.000}},
    {"model":"C","family":"c","weight":1.000000,"position":{"lat":26.500,"lon":-60.000}},
    {"model":"D","family":"d","weight":1.000000,"position":{"lat":27.600,"lon":-60.000}}]}]}],
 "models":[
  {"name":"A","family":"a","standing":"new_run",
   "run":{"start":"2027-09-14T12:00:00.000Z","arrived":"2027-09-14T14:00:00.000Z","last_hour":48},
   "passed_over":[]},
  {"name":"B","family":"b","standing":"new_run",
   "run":{"start":"2027-09-14T12:00:00.000Z","arrived":"2027-09-14T14:05:00.000Z","last_hour":24,
    "miss_km":101},
   "passed_over":[]},
  {"name":"C","family":"c","standing":"stand_in",
   "run":{"start":"2027-09-14T06:00:00.000Z","arrived":"2027-09-14T14:06:00.000Z","last_hour":48,
    "shift":{"north":-1.500,"east":0.000,"km":167}},
   "passed_over":[{"start":"2027-09-14T12:00:00.000Z",
    "reason":"wasn't published when last asked for"}]},
  {"name":"D","family":"d","standing":"new_run",
   "run":{"start":"2027-09-14T12:00:00.000Z","arrived":"2027-09-14T14:07:00.000Z","last_hour":48,
    "miss_km":222},
   "passed_over":[]}]}
