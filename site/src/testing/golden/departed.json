{"lineage":{"living":{"number":9,"name":"Senna","times":{"is_dry":false,"is_crowded":true,"has_empty_paths":false},"memories":[]},"ancestors":[{"number":1,"name":"Ama","times":{"is_dry":false,"is_crowded":false,"has_empty_paths":false},"memories":[{"matter":"first_wall","way":"joined","went_well":true},{"matter":"spoiled_seed","way":"closed","went_well":false},{"matter":"leopards_heir","way":"open","went_well":true},{"matter":"roof_path","way":"joined","went_well":false}]},{"number":6,"name":"Nesh","times":{"is_dry":true,"is_crowded":false,"has_empty_paths":true},"memories":[{"matter":"night_thief","way":"closed","went_well":true},{"matter":"runaway_bride","way":"closed","went_well":true},{"matter":"hole_in_the_wall","way":"joined","went_well":false},{"matter":"two_suitors","way":"closed","went_well":true}]},{"number":8,"name":"Tirza","times":{"is_dry":false,"is_crowded":false,"has_empty_paths":false},"memories":[{"matter":"shell_trader","way":"open","went_well":true},{"matter":"low_field","way":"open","went_well":true},{"matter":"leaning_wall","way":"joined","went_well":false},{"matter":"empty_basket","way":"open","went_well":true}]}]},"bequests":[{"legacy":"brick_debt","maker":1},{"legacy":"leopard_roof","maker":3}],"stores":{"grain":6,"kin":8,"standing":1},"stage":"departed","tally":{"settled":32,"went_well":20,"heeded":12,"misled":3}}
