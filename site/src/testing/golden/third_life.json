{"lineage":{"living":{"number":3,"name":"Kira","times":{"is_dry":true,"is_crowded":false,"has_empty_paths":false},"memories":[]},"ancestors":[{"number":1,"name":"Ama","times":{"is_dry":false,"is_crowded":false,"has_empty_paths":false},"memories":[{"matter":"first_wall","way":"closed","went_well":true},{"matter":"empty_basket","way":"open","went_well":true},{"matter":"two_suitors","way":"closed","went_well":false},{"matter":"leopard_match","way":"joined","went_well":true}]},{"number":2,"name":"Eshi","times":{"is_dry":false,"is_crowded":false,"has_empty_paths":false},"memories":[{"matter":"empty_basket","way":"open","went_well":true},{"matter":"two_suitors","way":"closed","went_well":false},{"matter":"newcomers","way":"joined","went_well":true},{"matter":"leopards_heir","way":"joined","went_well":true}]}]},"bequests":[{"legacy":"own_wall","maker":1},{"legacy":"promised_child","maker":2}],"stores":{"grain":6,"kin":12,"standing":11},"stage":{"facing":"empty_basket"},"tally":{"settled":8,"went_well":6,"heeded":2,"misled":0}}
