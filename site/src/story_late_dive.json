{"family":{"whales":[{"id":0,"nature":{"hunting_depth":1200,"willingness":55},"friend":2,"body":{"depth":0,"breath":33,"lungs":55},"hunger":418,"tiredness":4509,"choice":{"task":"babysit","reason":"leisure"},"routine":[{"stet_version":2,"minutes_kept":{"babysit":0,"dive":0,"rest":0}},{"stet_version":2,"minutes_kept":{"babysit":0,"dive":0,"rest":0}},{"stet_version":2,"minutes_kept":{"babysit":0,"dive":0,"rest":0}},{"stet_version":2,"minutes_kept":{"babysit":0,"dive":0,"rest":0},"tried":"babysit"},{"stet_version":2,"minutes_kept":{"babysit":0,"dive":0,"rest":0}},{"stet_version":2,"minutes_kept":{"babysit":0,"dive":0,"rest":0}},{"stet_version":2,"minutes_kept":{"babysit":0,"dive":0,"rest":0}},{"stet_version":2,"minutes_kept":{"babysit":0,"dive":0,"rest":0},"tried":"babysit"}]},{"id":1,"nature":{"hunting_depth":1400,"willingness":15},"friend":0,"body":{"depth":0,"breath":6,"lungs":55},"hunger":396,"tiredness":4568,"choice":{"task":"babysit","reason":"leisure"},"routine":[{"stet_version":2,"minutes_kept":{"babysit":0,"dive":0,"rest":0}},{"stet_version":2,"minutes_kept":{"babysit":0,"dive":0,"rest":0}},{"stet_version":2,"minutes_kept":{"babysit":0,"dive":0,"rest":0},"tried":"babysit"},{"stet_version":2,"minutes_kept":{"babysit":0,"dive":0,"rest":0}},{"stet_version":2,"minutes_kept":{"babysit":0,"dive":0,"rest":0}},{"stet_version":2,"minutes_kept":{"babysit":0,"dive":0,"rest":0}},{"stet_version":2,"minutes_kept":{"babysit":0,"dive":0,"rest":0},"tried":"babysit"},{"stet_version":2,"minutes_kept":{"babysit":0,"dive":0,"rest":0}}]},{"id":2,"nature":{"hunting_depth":1000,"willingness":45},"friend":1,"body":{"depth":0,"breath":55,"lungs":55},"hunger":4171,"tiredness":4557,"choice":{"task":"babysit","reason":"leisure"},"routine":[{"stet_version":2,"minutes_kept":{"babysit":0,"dive":0,"rest":0}},{"stet_version":2,"minutes_kept":{"babysit":0,"dive":0,"rest":0},"tried":"babysit"},{"stet_version":2,"minutes_kept":{"babysit":0,"dive":0,"rest":0}},{"stet_version":2,"minutes_kept":{"babysit":0,"dive":0,"rest":0}},{"stet_version":2,"minutes_kept":{"babysit":0,"dive":0,"rest":0}},{"stet_version":2,"minutes_kept":{"babysit":0,"dive":0,"rest":0},"tried":"babysit"},{"stet_version":2,"minutes_kept":{"babysit":0,"dive":0,"rest":0}},{"stet_version":2,"minutes_kept":{"babysit":0,"dive":0,"rest":0}}]},{"id":3,"nature":{"hunting_depth":800,"willingness":80},"friend":2,"body":{"depth":420,"breath":45,"lungs":55},"hunger":1756,"tiredness":4500,"choice":{"task":"babysit","reason":"escorting"},"routine":[{"stet_version":2,"minutes_kept":{"babysit":0,"dive":0,"rest":0},"tried":"babysit"},{"stet_version":2,"minutes_kept":{"babysit":0,"dive":0,"rest":0}},{"stet_version":2,"minutes_kept":{"babysit":0,"dive":0,"rest":0}},{"stet_version":2,"minutes_kept":{"babysit":0,"dive":0,"rest":0}},{"stet_version":2,"minutes_kept":{"babysit":0,"dive":0,"rest":0},"tried":"babysit"},{"stet_version":2,"minutes_kept":{"babysit":0,"dive":0,"rest":0}},{"stet_version":2,"minutes_kept":{"babysit":0,"dive":0,"rest":0}},{"stet_version":2,"minutes_kept":{"babysit":0,"dive":0,"rest":0}}]}],"calf":{"id":4,"body":{"depth":420,"breath":20,"lungs":30},"reach":489,"goal":493,"minutes_until_dive":60},"companion":3,"logbook":{"days":[{"spells":[{"companion":3,"minutes":176},{"companion":2,"minutes":149},{"minutes":31},{"companion":1,"minutes":150},{"companion":3,"minutes":12},{"minutes":2},{"companion":0,"minutes":200},{"companion":3,"minutes":184},{"companion":2,"minutes":176},{"companion":1,"minutes":192},{"companion":0,"minutes":118},{"companion":3,"minutes":37},{"minutes":12},{"companion":0,"minutes":1}],"length":1440},{"spells":[{"companion":0,"minutes":9},{"minutes":1},{"companion":1,"minutes":9},{"companion":2,"minutes":9},{"minutes":10},{"companion":3,"minutes":58},{"minutes":25},{"companion":0,"minutes":10},{"companion":1,"minutes":10},{"companion":2,"minutes":7},{"companion":3,"minutes":38},{"minutes":5},{"companion":1,"minutes":2},{"minutes":7},{"companion":2,"minutes":2},{"minutes":35},{"companion":3,"minutes":1},{"minutes":1},{"companion":3,"minutes":82},{"companion":0,"minutes":1},{"minutes":49},{"companion":2,"minutes":11},{"companion":0,"minutes":1},{"minutes":49},{"companion":0,"minutes":102},{"minutes":23},{"companion":3,"minutes":10},{"minutes":6},{"companion":2,"minutes":42},{"minutes":3},{"companion":3,"minutes":42},{"companion":1,"minutes":9},{"companion":0,"minutes":7},{"companion":2,"minutes":1},{"minutes":33},{"companion":3,"minutes":11},{"companion":1,"minutes":48},{"minutes":3},{"companion":3,"minutes":10},{"minutes":6},{"companion":2,"minutes":11},{"minutes":15},{"companion":0,"minutes":115},{"minutes":49},{"companion":2,"minutes":2},{"companion":3,"minutes":49},{"companion":0,"minutes":1},{"minutes":49},{"companion":0,"minutes":5},{"minutes":54},{"companion":3,"minutes":4},{"companion":0,"minutes":2},{"companion":3,"minutes":55},{"companion":0,"minutes":54},{"companion":3,"minutes":80},{"companion":0,"minutes":20},{"minutes":30},{"companion":2,"minutes":51},{"companion":0,"minutes":6}],"length":1440},{"spells":[{"companion":0,"minutes":13},{"minutes":31},{"companion":2,"minutes":52},{"companion":0,"minutes":16},{"minutes":34},{"companion":2,"minutes":2},{"minutes":16},{"companion":0,"minutes":46},{"companion":3,"minutes":28},{"minutes":22},{"companion":1,"minutes":39},{"companion":3,"minutes":100},{"companion":0,"minutes":1},{"minutes":46},{"companion":0,"minutes":56},{"minutes":45},{"companion":0,"minutes":33},{"minutes":51},{"companion":3,"minutes":1},{"companion":0,"minutes":9},{"minutes":50},{"companion":2,"minutes":27},{"companion":0,"minutes":25},{"minutes":26},{"companion":3,"minutes":35},{"companion":0,"minutes":39},{"companion":1,"minutes":2},{"minutes":9},{"companion":2,"minutes":2},{"companion":3,"minutes":33},{"companion":0,"minutes":119},{"minutes":49},{"companion":2,"minutes":3},{"minutes":60},{"companion":3,"minutes":28},{"minutes":31},{"companion":2,"minutes":41},{"companion":0,"minutes":5},{"minutes":45},{"companion":0,"minutes":55},{"companion":1,"minutes":2},{"minutes":34},{"companion":2,"minutes":51},{"companion":0,"minutes":13},{"companion":1,"minutes":2},{"minutes":13}],"length":1440},{"spells":[{"minutes":22},{"companion":2,"minutes":51},{"companion":0,"minutes":4},{"minutes":46},{"companion":2,"minutes":2},{"minutes":4},{"companion":0,"minutes":58},{"companion":3,"minutes":79},{"minutes":31},{"companion":0,"minutes":81},{"minutes":49},{"companion":2,"minutes":1},{"companion":0,"minutes":55},{"minutes":45},{"companion":0,"minutes":26},{"minutes":52},{"companion":1,"minutes":9},{"companion":0,"minutes":25},{"minutes":25},{"companion":2,"minutes":16},{"companion":1,"minutes":43},{"minutes":7},{"companion":2,"minutes":2},{"companion":3,"minutes":37},{"companion":0,"minutes":114},{"minutes":49},{"companion":2,"minutes":2},{"companion":3,"minutes":49},{"companion":0,"minutes":1},{"minutes":49},{"companion":2,"minutes":2},{"companion":3,"minutes":1},{"minutes":60},{"companion":3,"minutes":59},{"companion":0,"minutes":54},{"companion":3,"minutes":78},{"companion":0,"minutes":22},{"minutes":28},{"companion":2,"minutes":2},{"companion":3,"minutes":49},{"companion":0,"minutes":21},{"minutes":29},{"companion":2,"minutes":1}],"length":1440}],"today":{"spells":[{"companion":2,"minutes":51},{"companion":0,"minutes":9},{"minutes":41},{"companion":2,"minutes":2},{"minutes":9},{"companion":0,"minutes":53},{"companion":3,"minutes":18},{"minutes":32},{"companion":1,"minutes":39},{"minutes":49},{"companion":2,"minutes":2},{"companion":3,"minutes":49},{"companion":0,"minutes":1},{"minutes":45},{"companion":0,"minutes":57},{"minutes":45},{"companion":0,"minutes":27},{"minutes":52},{"companion":1,"minutes":3},{"companion":3,"minutes":51},{"minutes":5},{"companion":2,"minutes":18},{"companion":0,"minutes":40},{"minutes":10},{"companion":2,"minutes":11},{"minutes":24},{"companion":0,"minutes":119},{"companion":3,"minutes":100},{"companion":0,"minutes":1},{"minutes":49},{"companion":2,"minutes":2},{"companion":1,"minutes":1},{"minutes":60},{"companion":3,"minutes":30},{"minutes":28},{"companion":0,"minutes":55},{"minutes":26},{"companion":2,"minutes":4},{"companion":3,"minutes":48},{"companion":0,"minutes":22},{"companion":1,"minutes":1},{"minutes":27},{"companion":2,"minutes":2},{"companion":3,"minutes":49},{"companion":0,"minutes":21},{"companion":1,"minutes":1},{"minutes":28},{"companion":2,"minutes":2},{"companion":3,"minutes":19}],"length":1438}}},"raised":[]}
