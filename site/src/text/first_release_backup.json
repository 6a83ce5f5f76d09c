{"rulebook":[{"id":1,"name":"Notice","deadline":{"period":{"length":17,"unit":"calendar_days","direction":"backward","roll":"backward"},"anchor":"hearing"},"earliest":{"period":{"length":28,"unit":"calendar_days","direction":"backward","roll":"forward"},"anchor":"hearing"}},{"id":2,"name":"Reply","deadline":{"period":{"length":3,"unit":"court_days","direction":"forward","roll":"backward"},"anchor":{"completion_of":1}}},{"id":3,"name":"Booking","deadline":{"period":{"length":5,"unit":"court_days","direction":"backward","roll":"backward"},"anchor":{"deadline_of":4}},"earliest":{"period":{"length":1,"unit":"court_days","direction":"forward","roll":"backward"},"anchor":{"deadline_of":2}}},{"id":4,"name":"Link test","deadline":{"period":{"length":2,"unit":"court_days","direction":"backward","roll":"backward"},"anchor":"hearing"},"earliest":{"period":{"length":7,"unit":"calendar_days","direction":"backward","roll":"forward"},"anchor":"hearing"}}],"calendar":{"closures":[{"name":"Repairs","first":20903,"last":20903}]},"hearings":[{"id":1,"name":"Adams","day":20900},{"id":2,"name":"Baker","day":20881}],"completions":[{"hearing":1,"step":1,"day":20874},{"hearing":2,"step":1,"day":20865},{"hearing":2,"step":2,"day":20867},{"hearing":2,"step":4,"day":20875}],"is_example":false}
