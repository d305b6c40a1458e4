{"storm":"AL09","time":"2027-09-14T12:00:00.000Z",
 "observed":{"lat":20.000,"lon":-60.000},"cutoff":"2027-09-14T15:00:00.000Z",
 "hours":[
  {"hour":24,"spread_km":138,"is_split":false,"groups":[
   {"position":{"lat":23.500,"lon":-59.800},"scatter_km":65,"families":3,"members":[
    {"model":"A","family":"a","weight":1.000000,"position":{"lat":23.000,"lon":-60.000}},
    {"model":"B","family":"b","weight":1.000000,"position":{"lat":23.000,"lon":-59.200}},
    {"model":"C","family":"c","weight":2.000000,"position":{"lat":24.000,"lon":-60.000}}]}]},
  {"hour":48,"spread_km":273,"is_split":false,"groups":[
   {"position":{"lat":27.000,"lon":-59.600},"scatter_km":129,"families":3,"members":[
    {"model":"A","family":"a","weight":1.000000,"position":{"lat":26.000,"lon":-60.000}},
    {"model":"B","family":"b","weight":1.000000,"position":{"lat":26.000,"lon":-58.400}},
    {"model":"C","family":"c","weight":2.000000,"position":{"lat":28.000,"lon":-60.000}}]}]}],
 "models":[
  {"name":"A","family":"a","standing":"new_run",
   "run":{"start":"2027-09-14T12:00:00.000Z","arrived":"2027-09-14T14:00:00.000Z","last_hour":72},
   "passed_over":[]},
  {"name":"B","family":"b","standing":"stand_in",
   "run":{"start":"2027-09-14T06:00:00.000Z","arrived":"2027-09-14T14:05:00.000Z","last_hour":48,
    "shift":{"north":-0.500,"east":0.000,"km":56}},
   "passed_over":[{"start":"2027-09-14T12:00:00.000Z",
    "reason":"wasn't published when last asked for"}]},
  {"name":"C","family":"c","standing":"new_run",
   "run":{"start":"2027-09-14T12:00:00.000Z","arrived":"2027-09-14T14:10:00.000Z","last_hour":60},
   "passed_over":[]}]}
