{"game":{"puzzle":{"tower":{"plans":[{"rooms":"AAAAAQEAAAEBAQAAAQEBAAABAQEAAAABAQ==","stairs":[{"x":3,"y":1},{"x":3,"y":3},{"x":0,"y":3}],"openings":[],"tenants":[{"id":0,"home":{"x":3,"y":2}}]},{"rooms":"AAAAAQEAAAABAQAAAAEBAgICAgECAgICAQ==","stairs":[{"x":3,"y":0},{"x":1,"y":4},{"x":3,"y":3}],"openings":[{"x":1,"y":1},{"x":1,"y":3},{"x":4,"y":3},{"x":0,"y":1}],"tenants":[{"id":1,"home":{"x":2,"y":1}},{"id":2,"home":{"x":4,"y":2}},{"id":3,"home":{"x":2,"y":3}}]},{"rooms":"AgICAAACAgIAAAICAAAAAQEBAAABAQEAAA==","stairs":[{"x":3,"y":4},{"x":1,"y":0},{"x":3,"y":1}],"openings":[{"x":0,"y":3},{"x":4,"y":3},{"x":1,"y":3},{"x":1,"y":1}],"tenants":[{"id":4,"home":{"x":3,"y":2}},{"id":5,"home":{"x":2,"y":3}},{"id":6,"home":{"x":0,"y":0}}]},{"rooms":"AQAAAAABAAAAAAEBAQAAAQEBAAABAQEAAA==","stairs":[{"x":0,"y":1},{"x":4,"y":1},{"x":1,"y":1},{"x":1,"y":3}],"openings":[{"x":1,"y":4},{"x":3,"y":0},{"x":3,"y":1}],"tenants":[{"id":7,"home":{"x":3,"y":2}},{"id":8,"home":{"x":1,"y":2}}]}],"stack":[{"id":0,"pose":{"turns":0,"is_mirrored":false}},{"id":1,"pose":{"turns":0,"is_mirrored":false}},{"id":2,"pose":{"turns":0,"is_mirrored":false}},{"id":3,"pose":{"turns":0,"is_mirrored":false}}]},"solution":{"plans":[{"rooms":"AAAAAQEAAAEBAQAAAQEBAAABAQEAAAABAQ==","stairs":[{"x":3,"y":1},{"x":3,"y":3},{"x":0,"y":3}],"openings":[],"tenants":[{"id":0,"home":{"x":3,"y":2}}]},{"rooms":"AAAAAQEAAAABAQAAAAEBAgICAgECAgICAQ==","stairs":[{"x":3,"y":0},{"x":1,"y":4},{"x":3,"y":3}],"openings":[{"x":1,"y":1},{"x":1,"y":3},{"x":4,"y":3},{"x":0,"y":1}],"tenants":[{"id":1,"home":{"x":2,"y":1}},{"id":2,"home":{"x":4,"y":2}},{"id":3,"home":{"x":2,"y":3}}]},{"rooms":"AgICAAACAgIAAAICAAAAAQEBAAABAQEAAA==","stairs":[{"x":3,"y":4},{"x":1,"y":0},{"x":3,"y":1}],"openings":[{"x":0,"y":3},{"x":4,"y":3},{"x":1,"y":3},{"x":1,"y":1}],"tenants":[{"id":4,"home":{"x":3,"y":2}},{"id":5,"home":{"x":2,"y":3}},{"id":6,"home":{"x":0,"y":0}}]},{"rooms":"AQAAAAABAAAAAAEBAQAAAQEBAAABAQEAAA==","stairs":[{"x":0,"y":1},{"x":4,"y":1},{"x":1,"y":1},{"x":1,"y":3}],"openings":[{"x":1,"y":4},{"x":3,"y":0},{"x":3,"y":1}],"tenants":[{"id":7,"home":{"x":3,"y":2}},{"id":8,"home":{"x":1,"y":2}}]}],"stack":[{"id":0,"pose":{"turns":0,"is_mirrored":false}},{"id":1,"pose":{"turns":0,"is_mirrored":true}},{"id":3,"pose":{"turns":2,"is_mirrored":true}},{"id":2,"pose":{"turns":0,"is_mirrored":false}}]}},"moves":0,"hints":0,"failures":0,"has_seen_stranded":false,"is_passed":false,"bolts":[]},"records":[],"shows_stranded":true}
