{"lineage":{"living":{"number":7,"name":"Ovi","times":{"is_dry":false,"is_crowded":false,"has_empty_paths":true},"memories":[{"matter":"newcomers","way":"joined","went_well":false}]},"ancestors":[{"number":1,"name":"Ama","times":{"is_dry":false,"is_crowded":false,"has_empty_paths":false},"memories":[{"matter":"first_wall","way":"joined","went_well":true},{"matter":"spoiled_seed","way":"closed","went_well":false},{"matter":"leopards_heir","way":"open","went_well":true},{"matter":"roof_path","way":"joined","went_well":false}]},{"number":2,"name":"Eshi","times":{"is_dry":false,"is_crowded":false,"has_empty_paths":false},"memories":[{"matter":"two_suitors","way":"open","went_well":true},{"matter":"painter","way":"joined","went_well":false},{"matter":"black_glass","way":"open","went_well":true},{"matter":"hungry_herders","way":"joined","went_well":true}]},{"number":6,"name":"Nesh","times":{"is_dry":true,"is_crowded":false,"has_empty_paths":true},"memories":[{"matter":"night_thief","way":"closed","went_well":true},{"matter":"runaway_bride","way":"closed","went_well":true},{"matter":"hole_in_the_wall","way":"joined","went_well":false},{"matter":"two_suitors","way":"closed","went_well":true}]}]},"bequests":[{"legacy":"brick_debt","maker":1},{"legacy":"leopard_roof","maker":3}],"stores":{"grain":3,"kin":10,"standing":0},"stage":{"facing":"night_thief"},"tally":{"settled":25,"went_well":16,"heeded":9,"misled":2}}
