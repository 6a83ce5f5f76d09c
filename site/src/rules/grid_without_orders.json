{"rulebook":[{"id":1,"name":"Notice","deadline":{"period":{"length":10,"unit":"court_days","direction":"backward","roll":"backward"},"anchor":"hearing"},"repeats_on_move":true,"is_on_request":false},{"id":2,"name":"Objection","deadline":{"period":{"length":3,"unit":"court_days","direction":"forward","roll":"backward"},"anchor":{"completion_of":1}},"repeats_on_move":false,"is_on_request":false},{"id":3,"name":"Interpreter","deadline":{"period":{"length":5,"unit":"court_days","direction":"backward","roll":"backward"},"anchor":"hearing"},"repeats_on_move":false,"is_on_request":true},{"id":4,"name":"Test call","deadline":{"period":{"length":2,"unit":"court_days","direction":"backward","roll":"backward"},"anchor":"hearing"},"earliest":{"period":{"length":7,"unit":"calendar_days","direction":"backward","roll":"forward"},"anchor":"hearing"},"repeats_on_move":false,"is_on_request":false}],"calendar":{"closures":[]},"hearings":[{"id":1,"name":"Adams","day":20881},{"id":2,"name":"Baker","day":20899},{"id":3,"name":"Cruz","day":20873,"outcome":"held"}],"completions":[{"hearing":1,"step":1,"day":20865,"hearing_day":20881},{"hearing":1,"step":2,"day":20867,"hearing_day":20881},{"hearing":1,"step":3,"day":20871,"hearing_day":20881},{"hearing":1,"step":4,"day":20875,"hearing_day":20881},{"hearing":3,"step":1,"day":20858,"hearing_day":20873}],"choices":[[[1,1],false]],"is_example":false}
