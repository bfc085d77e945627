{"game":{"number":1,"puzzle":{"tower":{"plans":[{"rooms":"AQEBAAABAQEAAAEBAQAAAQEBAAABAQEAAA==","stairs":[{"x":3,"y":0},{"x":0,"y":3},{"x":1,"y":0}],"openings":[],"tenants":[{"id":0,"home":{"x":3,"y":2}}]},{"rooms":"AAACAgIAAAICAgAAAAICAQEBAgIBAQECAg==","stairs":[{"x":1,"y":1},{"x":3,"y":3},{"x":1,"y":0}],"openings":[{"x":3,"y":4},{"x":0,"y":1},{"x":3,"y":0},{"x":1,"y":4}],"tenants":[{"id":1,"home":{"x":1,"y":2}},{"id":2,"home":{"x":2,"y":3}},{"id":3,"home":{"x":3,"y":2}}]},{"rooms":"AAACAgIAAAICAgAAAAICAQEBAgIBAQECAg==","stairs":[{"x":1,"y":4},{"x":4,"y":1},{"x":1,"y":0},{"x":3,"y":4}],"openings":[{"x":0,"y":3},{"x":3,"y":0},{"x":0,"y":1},{"x":3,"y":1}],"tenants":[{"id":4,"home":{"x":1,"y":2}},{"id":5,"home":{"x":0,"y":4}},{"id":6,"home":{"x":3,"y":2}}]},{"rooms":"AQEBAQEBAQEBAQEAAAAAAQAAAAABAAAAAA==","stairs":[{"x":3,"y":3},{"x":1,"y":4}],"openings":[{"x":1,"y":3},{"x":3,"y":1},{"x":0,"y":3}],"tenants":[{"id":7,"home":{"x":2,"y":3}},{"id":8,"home":{"x":2,"y":1}}]}],"stack":[{"id":0,"pose":{"turns":0,"is_mirrored":false}},{"id":2,"pose":{"turns":3,"is_mirrored":true}},{"id":1,"pose":{"turns":0,"is_mirrored":false}},{"id":3,"pose":{"turns":0,"is_mirrored":false}}]},"solution":{"plans":[{"rooms":"AQEBAAABAQEAAAEBAQAAAQEBAAABAQEAAA==","stairs":[{"x":3,"y":0},{"x":0,"y":3},{"x":1,"y":0}],"openings":[],"tenants":[{"id":0,"home":{"x":3,"y":2}}]},{"rooms":"AAACAgIAAAICAgAAAAICAQEBAgIBAQECAg==","stairs":[{"x":1,"y":1},{"x":3,"y":3},{"x":1,"y":0}],"openings":[{"x":3,"y":4},{"x":0,"y":1},{"x":3,"y":0},{"x":1,"y":4}],"tenants":[{"id":1,"home":{"x":1,"y":2}},{"id":2,"home":{"x":2,"y":3}},{"id":3,"home":{"x":3,"y":2}}]},{"rooms":"AAACAgIAAAICAgAAAAICAQEBAgIBAQECAg==","stairs":[{"x":1,"y":4},{"x":4,"y":1},{"x":1,"y":0},{"x":3,"y":4}],"openings":[{"x":0,"y":3},{"x":3,"y":0},{"x":0,"y":1},{"x":3,"y":1}],"tenants":[{"id":4,"home":{"x":1,"y":2}},{"id":5,"home":{"x":0,"y":4}},{"id":6,"home":{"x":3,"y":2}}]},{"rooms":"AQEBAQEBAQEBAQEAAAAAAQAAAAABAAAAAA==","stairs":[{"x":3,"y":3},{"x":1,"y":4}],"openings":[{"x":1,"y":3},{"x":3,"y":1},{"x":0,"y":3}],"tenants":[{"id":7,"home":{"x":2,"y":3}},{"id":8,"home":{"x":2,"y":1}}]}],"stack":[{"id":0,"pose":{"turns":0,"is_mirrored":false}},{"id":2,"pose":{"turns":3,"is_mirrored":true}},{"id":1,"pose":{"turns":3,"is_mirrored":false}},{"id":3,"pose":{"turns":0,"is_mirrored":false}}]}},"moves":2,"hints":1,"failures":1,"has_seen_stranded":true,"is_passed":false},"records":[{"number":0,"stars":2}],"shows_stranded":true}
