{"storm":"AL09","time":"2027-09-14T12:00:00.000Z",
 "observed":{"lat":20.000,"lon":-60.000},"cutoff":"2027-09-14T15:00:00.000Z",
 "hours":[
  {"hour":24,"spread_km":168,"is_split":false,"groups":[
   {"position":{"lat":23.600,"lon":-60.050},"scatter_km":61,"families":3,"members":[
    {"model":"A1","family":"a","weight":1.000000,"position":{"lat":24.200,"lon":-60.600}},
    {"model":"A2","family":"a","weight":0.333333,"position":{"lat":23.000,"lon":-60.000}},
    {"model":"A3","family":"a","weight":0.333333,"position":{"lat":23.000,"lon":-59.600}},
    {"model":"A4","family":"a","weight":0.333333,"position":{"lat":23.000,"lon":-60.400}},
    {"model":"B1","family":"b","weight":0.500000,"position":{"lat":24.000,"lon":-59.200}},
    {"model":"B2","family":"b","weight":0.250000,"position":{"lat":23.400,"lon":-60.000}},
    {"model":"B3","family":"b","weight":0.250000,"position":{"lat":23.800,"lon":-60.000}},
    {"model":"C","family":"c","weight":1.000000,"position":{"lat":23.400,"lon":-60.000}}]}]},
  {"hour":72,"spread_km":492,"is_split":false,"groups":[
   {"position":{"lat":30.650,"lon":-60.300},"scatter_km":150,"families":3,"members":[
    {"model":"A1","family":"a","weight":1.000000,"position":{"lat":32.600,"lon":-61.800}},
    {"model":"A2","family":"a","weight":0.500000,"position":{"lat":29.000,"lon":-60.000}},
    {"model":"A3","family":"a","weight":0.500000,"position":{"lat":29.000,"lon":-58.800}},
    {"model":"B2","family":"b","weight":0.500000,"position":{"lat":30.200,"lon":-60.000}},
    {"model":"B3","family":"b","weight":0.500000,"position":{"lat":31.400,"lon":-60.000}},
    {"model":"C","family":"c","weight":1.000000,"position":{"lat":30.200,"lon":-60.000}}]}]}],
 "models":[
  {"name":"A1","family":"a","standing":"new_run",
   "run":{"start":"2027-09-14T12:00:00.000Z","arrived":"2027-09-14T14:40:00.000Z","last_hour":72},
   "passed_over":[],
   "favored":true},
  {"name":"A2","family":"a","standing":"new_run",
   "run":{"start":"2027-09-14T12:00:00.000Z","arrived":"2027-09-14T14:02:00.000Z","last_hour":72},
   "passed_over":[]},
  {"name":"A3","family":"a","standing":"new_run",
   "run":{"start":"2027-09-14T12:00:00.000Z","arrived":"2027-09-14T14:03:00.000Z","last_hour":72},
   "passed_over":[]},
  {"name":"A4","family":"a","standing":"new_run",
   "run":{"start":"2027-09-14T12:00:00.000Z","arrived":"2027-09-14T14:04:00.000Z","last_hour":24},
   "passed_over":[]},
  {"name":"B1","family":"b","standing":"stand_in",
   "run":{"start":"2027-09-14T06:00:00.000Z","arrived":"2027-09-14T14:01:00.000Z","last_hour":24,
    "shift":{"north":-0.500,"east":0.500,"km":76}},
   "passed_over":[{"start":"2027-09-14T12:00:00.000Z",
    "reason":"wasn't published when last asked for"}],
   "favored":true},
  {"name":"B2","family":"b","standing":"new_run",
   "run":{"start":"2027-09-14T12:00:00.000Z","arrived":"2027-09-14T14:05:00.000Z","last_hour":72},
   "passed_over":[]},
  {"name":"B3","family":"b","standing":"new_run",
   "run":{"start":"2027-09-14T12:00:00.000Z","arrived":"2027-09-14T14:06:00.000Z","last_hour":72},
   "passed_over":[]},
  {"name":"C","family":"c","standing":"new_run",
   "run":{"start":"2027-09-14T12:00:00.000Z","arrived":"2027-09-14T14:07:00.000Z","last_hour":72},
   "passed_over":[]}],
 "what_if":true}
