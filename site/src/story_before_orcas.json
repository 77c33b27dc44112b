{"family":{"whales":[{"id":0,"nature":{"hunting_depth":1200,"willingness":55},"friend":2,"body":{"depth":0,"breath":55,"lungs":55},"hunger":1952,"tiredness":580,"choice":{"task":"babysit","reason":"leisure"},"routine":[{"stet_version":2,"minutes_kept":{"babysit":0,"dive":0,"rest":0}},{"stet_version":2,"minutes_kept":{"babysit":0,"dive":0,"rest":0}},{"stet_version":2,"minutes_kept":{"babysit":0,"dive":0,"rest":0}},{"stet_version":2,"minutes_kept":{"babysit":0,"dive":0,"rest":0}},{"stet_version":2,"minutes_kept":{"babysit":0,"dive":0,"rest":0}},{"stet_version":2,"minutes_kept":{"babysit":0,"dive":0,"rest":0}},{"stet_version":2,"minutes_kept":{"babysit":0,"dive":0,"rest":0}},{"stet_version":2,"minutes_kept":{"babysit":0,"dive":0,"rest":0}}]},{"id":1,"nature":{"hunting_depth":1400,"willingness":15},"friend":0,"body":{"depth":0,"breath":55,"lungs":55},"hunger":2739,"tiredness":591,"choice":{"task":"babysit","reason":"leisure"},"routine":[{"stet_version":2,"minutes_kept":{"babysit":0,"dive":0,"rest":0}},{"stet_version":2,"minutes_kept":{"babysit":0,"dive":0,"rest":0}},{"stet_version":2,"minutes_kept":{"babysit":0,"dive":0,"rest":0}},{"stet_version":2,"minutes_kept":{"babysit":0,"dive":0,"rest":0}},{"stet_version":2,"minutes_kept":{"babysit":0,"dive":0,"rest":0}},{"stet_version":2,"minutes_kept":{"babysit":0,"dive":0,"rest":0}},{"stet_version":2,"minutes_kept":{"babysit":0,"dive":0,"rest":0}},{"stet_version":2,"minutes_kept":{"babysit":0,"dive":0,"rest":0}}]},{"id":2,"nature":{"hunting_depth":1000,"willingness":45},"friend":1,"body":{"depth":0,"breath":55,"lungs":55},"hunger":3383,"tiredness":1044,"choice":{"task":"babysit","reason":"leisure"},"routine":[{"stet_version":2,"minutes_kept":{"babysit":0,"dive":0,"rest":0}},{"stet_version":2,"minutes_kept":{"babysit":0,"dive":0,"rest":0}},{"stet_version":2,"minutes_kept":{"babysit":0,"dive":0,"rest":0}},{"stet_version":2,"minutes_kept":{"babysit":0,"dive":0,"rest":0}},{"stet_version":2,"minutes_kept":{"babysit":0,"dive":0,"rest":0}},{"stet_version":2,"minutes_kept":{"babysit":0,"dive":0,"rest":0}},{"stet_version":2,"minutes_kept":{"babysit":0,"dive":0,"rest":0}},{"stet_version":2,"minutes_kept":{"babysit":0,"dive":0,"rest":0}}]},{"id":3,"nature":{"hunting_depth":800,"willingness":80},"friend":2,"body":{"depth":10,"breath":54,"lungs":55},"hunger":4849,"tiredness":1022,"choice":{"task":"babysit","reason":"leisure"},"routine":[{"stet_version":2,"minutes_kept":{"babysit":0,"dive":0,"rest":0}},{"stet_version":2,"minutes_kept":{"babysit":0,"dive":0,"rest":0}},{"stet_version":2,"minutes_kept":{"babysit":0,"dive":0,"rest":0}},{"stet_version":2,"minutes_kept":{"babysit":0,"dive":0,"rest":0}},{"stet_version":2,"minutes_kept":{"babysit":0,"dive":0,"rest":0}},{"stet_version":2,"minutes_kept":{"babysit":0,"dive":0,"rest":0}},{"stet_version":2,"minutes_kept":{"babysit":0,"dive":0,"rest":0}},{"stet_version":2,"minutes_kept":{"babysit":0,"dive":0,"rest":0}}]},{"id":4,"nature":{"hunting_depth":1200,"willingness":55},"friend":0,"body":{"depth":40,"breath":24,"lungs":55},"hunger":1276,"tiredness":1604,"choice":{"task":"rest","reason":"friend"},"routine":[{"stet_version":2,"minutes_kept":{"babysit":0,"dive":0,"rest":0}},{"stet_version":2,"minutes_kept":{"babysit":0,"dive":0,"rest":0}},{"stet_version":2,"minutes_kept":{"babysit":0,"dive":0,"rest":0}},{"stet_version":2,"minutes_kept":{"babysit":0,"dive":0,"rest":0}},{"stet_version":2,"minutes_kept":{"babysit":0,"dive":0,"rest":0}},{"stet_version":2,"minutes_kept":{"babysit":0,"dive":0,"rest":0}},{"stet_version":2,"minutes_kept":{"babysit":0,"dive":0,"rest":0}},{"stet_version":2,"minutes_kept":{"babysit":0,"dive":0,"rest":0}}]}],"calf":{"id":5,"body":{"depth":10,"breath":29,"lungs":30},"reach":108,"goal":112,"minutes_until_dive":60},"companion":3,"logbook":{"days":[],"today":{"spells":[{"companion":4,"minutes":228},{"companion":3,"minutes":46},{"companion":0,"minutes":1},{"minutes":4},{"companion":4,"minutes":10},{"minutes":35},{"companion":2,"minutes":11},{"companion":0,"minutes":1},{"minutes":4},{"companion":4,"minutes":26},{"minutes":19},{"companion":2,"minutes":2},{"companion":0,"minutes":1},{"minutes":60},{"companion":3,"minutes":10}],"length":458}}},"raised":[{"calf":4,"mentor":0,"nature":{"hunting_depth":1200,"willingness":55},"minutes_with_mentor":2005,"minutes_alone":2584,"reach":480,"days":[{"spells":[{"companion":3,"minutes":50},{"companion":0,"minutes":58},{"minutes":43},{"companion":2,"minutes":2},{"companion":3,"minutes":28},{"minutes":31},{"companion":2,"minutes":116},{"companion":0,"minutes":1},{"minutes":49},{"companion":2,"minutes":51},{"companion":0,"minutes":1},{"minutes":49},{"companion":2,"minutes":3},{"minutes":58},{"companion":2,"minutes":4},{"companion":0,"minutes":25},{"minutes":32},{"companion":2,"minutes":2},{"companion":3,"minutes":18},{"companion":0,"minutes":113},{"minutes":49},{"companion":2,"minutes":2},{"companion":3,"minutes":49},{"companion":0,"minutes":1},{"minutes":48},{"companion":0,"minutes":55},{"minutes":48},{"companion":2,"minutes":2},{"companion":3,"minutes":2},{"companion":0,"minutes":1},{"minutes":58},{"companion":3,"minutes":29},{"minutes":30},{"companion":2,"minutes":1},{"companion":0,"minutes":55},{"minutes":24},{"companion":2,"minutes":3},{"companion":3,"minutes":33},{"companion":0,"minutes":118},{"minutes":49},{"companion":2,"minutes":2},{"companion":3,"minutes":47}],"length":1440},{"spells":[{"companion":3,"minutes":7},{"minutes":45},{"companion":2,"minutes":2},{"companion":0,"minutes":1},{"minutes":60},{"companion":2,"minutes":2},{"companion":0,"minutes":5},{"companion":3,"minutes":52},{"companion":0,"minutes":54},{"companion":3,"minutes":46},{"companion":0,"minutes":134},{"minutes":49},{"companion":2,"minutes":26},{"companion":0,"minutes":1},{"minutes":50},{"companion":1,"minutes":5},{"companion":3,"minutes":5},{"companion":0,"minutes":1},{"companion":2,"minutes":2},{"minutes":46},{"companion":1,"minutes":3},{"companion":3,"minutes":1},{"companion":0,"minutes":57},{"minutes":5},{"companion":2,"minutes":2},{"companion":3,"minutes":45},{"companion":0,"minutes":107},{"minutes":49},{"companion":2,"minutes":2},{"companion":3,"minutes":49},{"companion":0,"minutes":1},{"minutes":49},{"companion":0,"minutes":1},{"companion":3,"minutes":1},{"minutes":60},{"companion":0,"minutes":3},{"companion":3,"minutes":55},{"companion":0,"minutes":54},{"companion":1,"minutes":2},{"companion":3,"minutes":78},{"companion":0,"minutes":20},{"companion":1,"minutes":2},{"minutes":28},{"companion":2,"minutes":2},{"companion":3,"minutes":49},{"companion":0,"minutes":19},{"companion":1,"minutes":2},{"minutes":29},{"companion":2,"minutes":51},{"companion":0,"minutes":14},{"minutes":7}],"length":1440},{"spells":[{"minutes":29},{"companion":2,"minutes":2},{"minutes":14},{"companion":0,"minutes":48},{"companion":3,"minutes":25},{"minutes":25},{"companion":1,"minutes":40},{"minutes":49},{"companion":2,"minutes":2},{"companion":3,"minutes":49},{"companion":0,"minutes":1},{"minutes":46},{"companion":0,"minutes":55},{"minutes":45},{"companion":0,"minutes":26},{"minutes":51},{"companion":3,"minutes":1},{"companion":1,"minutes":2},{"companion":3,"minutes":77},{"companion":0,"minutes":38},{"minutes":12},{"companion":2,"minutes":2},{"companion":3,"minutes":43},{"companion":0,"minutes":108},{"minutes":49},{"companion":2,"minutes":52},{"companion":0,"minutes":1},{"minutes":49},{"companion":2,"minutes":2},{"companion":1,"minutes":1},{"minutes":60},{"companion":3,"minutes":28},{"minutes":30},{"companion":0,"minutes":55},{"minutes":26},{"companion":2,"minutes":2},{"companion":3,"minutes":49},{"companion":0,"minutes":23},{"companion":1,"minutes":1},{"minutes":26},{"companion":2,"minutes":2},{"companion":3,"minutes":50},{"companion":0,"minutes":21},{"companion":1,"minutes":1},{"minutes":28},{"companion":2,"minutes":2},{"companion":3,"minutes":44},{"companion":0,"minutes":1},{"minutes":47}],"length":1440},{"spells":[{"minutes":4},{"companion":3,"minutes":31},{"minutes":28},{"companion":2,"minutes":3},{"companion":0,"minutes":52},{"minutes":6},{"companion":2,"minutes":11},{"minutes":12},{"companion":3,"minutes":33},{"companion":0,"minutes":82},{"companion":3,"minutes":40},{"minutes":9},{"companion":2,"minutes":51},{"companion":3,"minutes":26},{"minutes":20},{"companion":0,"minutes":26},{"minutes":41},{"companion":2,"minutes":9},{"minutes":2},{"companion":1,"minutes":9},{"companion":0,"minutes":29},{"minutes":10},{"companion":2,"minutes":11},{"companion":1,"minutes":125},{"minutes":46},{"companion":2,"minutes":2},{"companion":3,"minutes":49},{"companion":0,"minutes":1},{"minutes":49},{"companion":0,"minutes":55},{"minutes":46},{"companion":2,"minutes":2},{"minutes":61},{"companion":3,"minutes":102},{"companion":0,"minutes":15},{"minutes":23},{"companion":2,"minutes":51},{"companion":0,"minutes":26},{"minutes":24},{"companion":2,"minutes":2},{"companion":3,"minutes":49},{"companion":0,"minutes":25},{"minutes":25},{"companion":2,"minutes":34},{"companion":0,"minutes":1},{"minutes":48},{"companion":0,"minutes":34}],"length":1440},{"spells":[{"companion":0,"minutes":22},{"minutes":6},{"companion":2,"minutes":2},{"companion":3,"minutes":15},{"companion":1,"minutes":107},{"minutes":35},{"companion":2,"minutes":2},{"companion":3,"minutes":1},{"companion":0,"minutes":50},{"minutes":8},{"companion":2,"minutes":2},{"companion":3,"minutes":53},{"companion":0,"minutes":83},{"minutes":51},{"companion":3,"minutes":4},{"companion":0,"minutes":1},{"companion":3,"minutes":73},{"minutes":42},{"companion":2,"minutes":1},{"companion":0,"minutes":86},{"minutes":49},{"companion":2,"minutes":2},{"companion":3,"minutes":49},{"companion":0,"minutes":6},{"minutes":44},{"companion":2,"minutes":1},{"companion":0,"minutes":55},{"minutes":46},{"companion":2,"minutes":2},{"minutes":61},{"companion":3,"minutes":9},{"companion":0,"minutes":50},{"companion":2,"minutes":2},{"companion":3,"minutes":22},{"companion":1,"minutes":108},{"minutes":49},{"companion":2,"minutes":2},{"companion":3,"minutes":50},{"companion":0,"minutes":1},{"minutes":48},{"companion":0,"minutes":28},{"minutes":46},{"companion":3,"minutes":2},{"companion":1,"minutes":1},{"companion":3,"minutes":42},{"minutes":14},{"companion":2,"minutes":7}],"length":1440}]}]}
