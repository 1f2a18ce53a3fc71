{"shift":{"number":2,"till":{"float":19875,"drawer":["five_cents","five_cents","five_cents","five_cents","five_cents","five_cents","five_cents","five_cents","twenty_cents","twenty_cents","twenty_cents","twenty_cents","twenty_cents","twenty_cents","twenty_cents","twenty_cents","fifty_cents","fifty_cents","fifty_cents","fifty_cents","fifty_cents","one_dollar","one_dollar","one_dollar","one_dollar","one_dollar","one_dollar","one_dollar","two_dollars","two_dollars","two_dollars","two_dollars","two_dollars","two_dollars","two_dollars","two_dollars","five_dollars","ten_dollars","ten_dollars","ten_dollars","ten_dollars","ten_dollars","twenty_dollars","twenty_dollars","twenty_dollars","hundred_dollars","one_dollar","one_dollar"],"mat":["five_cents","twenty_cents"],"sale":{"lines":[{"label":"Gas refill 4.19 kg","price":2598}],"due":2600,"tendered":["fifty_dollars"],"extra":[],"change":2400},"served":[{"sale":{"lines":[{"label":"Diesel 21.65 L","price":5391},{"label":"Icy pole","price":210}],"due":5600,"tendered":["hundred_dollars"],"extra":["one_dollar"],"change":4500},"given":["five_dollars","fifty_dollars"],"example":["five_dollars","twenty_dollars","twenty_dollars"]}],"example":["two_dollars","two_dollars","twenty_dollars"]},"visit":{"customer":"wal","plan":{"skill":"rounding","reason":"stretch"},"calls":{"total":2600},"reading":{"stumbles":[],"wobbles":[]}},"earlier_visits":[{"customer":"spud","plan":{"skill":"extra","reason":"stretch"},"calls":{},"reading":{"stumbles":["lost_count"],"wobbles":[]}}],"abandoned":[{"calls":{"total":2600},"pile":["five_cents","one_dollar"]}],"is_backing_up":false,"is_cashed_up":false},"learner":{"marks":[["dollar",["stumble","clean","clean","clean","clean"]],["rounding",["clean","clean","clean","clean"]],["extra",["clean","clean"]]]},"results":[{"number":1,"sales_right":6,"discrepancy":-1005}]}
