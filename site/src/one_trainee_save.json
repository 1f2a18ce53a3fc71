{"shift":{"number":2,"till":{"float":19875,"drawer":["five_cents","five_cents","five_cents","five_cents","five_cents","five_cents","five_cents","five_cents","twenty_cents","twenty_cents","twenty_cents","twenty_cents","twenty_cents","twenty_cents","twenty_cents","twenty_cents","twenty_cents","fifty_cents","fifty_cents","fifty_cents","fifty_cents","fifty_cents","one_dollar","one_dollar","one_dollar","one_dollar","one_dollar","one_dollar","one_dollar","two_dollars","two_dollars","two_dollars","two_dollars","five_dollars","five_dollars","ten_dollars","ten_dollars","ten_dollars","ten_dollars","ten_dollars","fifty_dollars","hundred_dollars","fifty_dollars"],"mat":["five_cents","two_dollars"],"sale":{"lines":[{"label":"Camel jerky 0.10 kg","price":789},{"label":"Cold water","price":349}],"due":1140,"tendered":["twenty_dollars"],"extra":[],"change":860},"served":[{"sale":{"lines":[{"label":"Diesel 21.65 L","price":5391},{"label":"Icy pole","price":210}],"due":5600,"tendered":["hundred_dollars"],"extra":[],"change":4400},"given":["two_dollars","two_dollars","twenty_dollars","twenty_dollars"],"example":["two_dollars","two_dollars","twenty_dollars","twenty_dollars"]},{"sale":{"lines":[{"label":"Gas refill 4.19 kg","price":2598}],"due":2600,"tendered":["fifty_dollars"],"extra":[],"change":2400},"given":["one_dollar","two_dollars","twenty_dollars"],"example":["two_dollars","two_dollars","twenty_dollars"]}],"example":["five_cents","five_cents","fifty_cents","one_dollar","two_dollars","five_dollars"]},"visit":{"customer":"dazza","plan":{"skill":"count","reason":"second_try"},"calls":{},"reading":{"stumbles":[],"wobbles":[]}},"earlier_visits":[{"customer":"spud","plan":{"skill":"count","reason":"stretch"},"calls":{},"reading":{"stumbles":[],"wobbles":[]}},{"customer":"wal","plan":{"skill":"rounding","reason":"stretch"},"calls":{},"reading":{"stumbles":["lost_count"],"wobbles":[]}}],"abandoned":[],"is_backing_up":false,"is_cashed_up":false},"learner":{"marks":[["rounding",["clean","stumble","clean","clean","clean","clean","clean"]],["dollar",["clean","clean","clean","clean","clean"]],["count",["clean","clean","clean","clean","clean","clean","clean","stumble"]],["extra",["clean","clean"]]]},"results":[{"number":1,"sales_right":7,"discrepancy":-5}]}
