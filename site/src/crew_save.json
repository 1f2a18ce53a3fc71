{"trainees":[{"id":1,"name":"Tess","drill":{"shift":{"number":3,"till":{"float":20525,"drawer":["five_cents","five_cents","five_cents","five_cents","five_cents","five_cents","five_cents","ten_cents","ten_cents","ten_cents","fifty_cents","fifty_cents","two_dollars","two_dollars","five_dollars","five_dollars","five_dollars","five_dollars","five_dollars","ten_dollars","ten_dollars","ten_dollars","ten_dollars","twenty_dollars","twenty_dollars","fifty_dollars","twenty_dollars","fifty_dollars","twenty_dollars","twenty_dollars","fifty_dollars","ten_dollars"],"mat":["five_cents"],"sale":{"lines":[{"label":"Mangoes 0.52 kg","price":411}],"due":410,"tendered":["ten_dollars"],"extra":["ten_cents"],"change":600},"served":[{"sale":{"lines":[{"label":"Camel jerky 0.16 kg","price":1262},{"label":"Bag of ice","price":600}],"due":1860,"tendered":["twenty_dollars"],"extra":[],"change":140},"given":["twenty_cents","twenty_cents","fifty_cents","fifty_cents"],"example":["twenty_cents","twenty_cents","fifty_cents","fifty_cents"]},{"sale":{"lines":[{"label":"Gas refill 4.19 kg","price":2598}],"due":2600,"tendered":["fifty_dollars"],"extra":[],"change":2400},"given":["two_dollars","two_dollars","twenty_dollars"],"example":["two_dollars","two_dollars","twenty_dollars"]},{"sale":{"lines":[{"label":"Gas refill 3.57 kg","price":2213},{"label":"Cold water","price":349}],"due":2560,"tendered":["twenty_dollars","twenty_dollars"],"extra":[],"change":1440},"given":["ten_cents","ten_cents","ten_cents","ten_cents","two_dollars","two_dollars","ten_dollars"],"example":["ten_cents","ten_cents","ten_cents","ten_cents","two_dollars","two_dollars","ten_dollars"]},{"sale":{"lines":[{"label":"Diesel 18.10 L","price":4507},{"label":"Flat white","price":500},{"label":"Sausage roll","price":520}],"due":5525,"tendered":["fifty_dollars","ten_dollars"],"extra":[],"change":475},"given":["five_cents","ten_cents","ten_cents","fifty_cents","two_dollars","two_dollars"],"example":["five_cents","ten_cents","ten_cents","fifty_cents","two_dollars","two_dollars"]}],"example":["fifty_cents","fifty_cents","five_dollars"]},"visit":{"customer":"priya","plan":{"skill":"extra","reason":"stretch"},"calls":{},"reading":{"stumbles":[],"wobbles":[]}},"earlier_visits":[{"customer":"dazza","plan":{"skill":"dollar","reason":"stretch"},"calls":{},"reading":{"stumbles":[],"wobbles":[]}},{"customer":"wal","plan":{"skill":"rounding","reason":"stretch"},"calls":{},"reading":{"stumbles":[],"wobbles":[]}},{"customer":"noreen","plan":{"skill":"rounding","reason":"stretch"},"calls":{},"reading":{"stumbles":[],"wobbles":[]}},{"customer":"mei","plan":{"skill":"dollar","reason":"stretch"},"calls":{},"reading":{"stumbles":[],"wobbles":[]}}],"abandoned":[],"is_backing_up":false,"is_cashed_up":false,"test_order":["dollar","rounding","rounding","dollar","extra","count","extra","count"]},"learner":{"marks":[["rounding",["clean","clean","clean","clean","clean","clean","clean","clean"]],["dollar",["clean","clean","clean","clean","clean","clean","clean","clean"]],["count",["clean","clean","clean","clean","clean","clean","clean","clean"]],["extra",["clean","clean","clean","clean","clean"]]]},"results":[{"number":2,"sales_right":8,"discrepancy":0,"is_test":false},{"number":1,"sales_right":8,"discrepancy":0,"is_test":false}],"prefers_aloud":true,"is_ready":false}},{"id":2,"name":"Bo","drill":{"shift":{"number":1,"till":{"float":20015,"drawer":["five_cents","five_cents","five_cents","five_cents","five_cents","five_cents","five_cents","five_cents","five_cents","ten_cents","ten_cents","ten_cents","ten_cents","ten_cents","ten_cents","twenty_cents","twenty_cents","twenty_cents","one_dollar","one_dollar","one_dollar","one_dollar","one_dollar","one_dollar","one_dollar","one_dollar","five_dollars","five_dollars","five_dollars","ten_dollars","ten_dollars","ten_dollars","ten_dollars","ten_dollars","twenty_dollars","twenty_dollars","twenty_dollars","fifty_dollars","twenty_dollars","ten_dollars","twenty_dollars","twenty_dollars"],"mat":["ten_cents"],"sale":{"lines":[{"label":"Gas refill 2.57 kg","price":1593}],"due":1595,"tendered":["twenty_dollars"],"extra":[],"change":405},"served":[{"sale":{"lines":[{"label":"Camel jerky 0.16 kg","price":1262},{"label":"Lamington","price":375},{"label":"Bag of ice","price":600}],"due":2235,"tendered":["twenty_dollars","ten_dollars"],"extra":[],"change":765},"given":["ten_cents","twenty_cents","twenty_cents","twenty_cents","two_dollars","five_dollars"],"example":["five_cents","twenty_cents","twenty_cents","twenty_cents","two_dollars","five_dollars"]},{"sale":{"lines":[{"label":"Diesel 8.36 L","price":2082},{"label":"Cold water","price":349},{"label":"Fly net","price":799}],"due":3230,"tendered":["twenty_dollars","twenty_dollars"],"extra":[],"change":770},"given":["ten_cents","twenty_cents","twenty_cents","twenty_cents","two_dollars","five_dollars"],"example":["ten_cents","twenty_cents","twenty_cents","twenty_cents","two_dollars","five_dollars"]}],"example":["five_cents","one_dollar","one_dollar","one_dollar","one_dollar"]},"visit":{"customer":"noreen","plan":{"skill":"rounding","reason":"first_look"},"calls":{},"reading":{"stumbles":[],"wobbles":[]}},"earlier_visits":[{"customer":"dazza","plan":{"skill":"rounding","reason":"first_look"},"calls":{},"reading":{"stumbles":["missed_dollar"],"wobbles":[]}},{"customer":"mei","plan":{"skill":"dollar","reason":"second_try"},"calls":{},"reading":{"stumbles":[],"wobbles":[]}}],"abandoned":[],"is_backing_up":false,"is_cashed_up":false,"test_order":[]},"learner":{"marks":[["dollar",["stumble","clean"]],["count",["clean"]]]},"results":[],"prefers_aloud":true,"is_ready":false}}],"on_duty":1,"next_id":3}
