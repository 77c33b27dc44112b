{"family":{"whales":[{"id":0,"nature":{"hunting_depth":1200,"willingness":55},"friend":2,"body":{"depth":0,"breath":55,"lungs":55},"hunger":7368,"tiredness":4463,"choice":{"task":"babysit","reason":"suggestion"},"routine":[{"suggestion":"babysit","minutes_kept":15,"tried":"babysit"},{"minutes_kept":0},{"minutes_kept":0},{"minutes_kept":0,"habit":"babysit"},{"minutes_kept":0},{"minutes_kept":0},{"minutes_kept":0},{"minutes_kept":0,"habit":"babysit"}]},{"id":1,"nature":{"hunting_depth":1400,"willingness":15},"friend":0,"body":{"depth":1200,"breath":40,"lungs":55},"hunger":4111,"tiredness":4704,"choice":{"task":"dive","reason":"suggestion"},"routine":[{"suggestion":"dive","minutes_kept":15},{"minutes_kept":0},{"minutes_kept":0,"habit":"babysit"},{"minutes_kept":0},{"minutes_kept":0},{"minutes_kept":0},{"minutes_kept":0,"habit":"babysit"},{"minutes_kept":0}]},{"id":2,"nature":{"hunting_depth":1000,"willingness":45},"friend":1,"body":{"depth":0,"breath":55,"lungs":55},"hunger":1486,"tiredness":2791,"choice":{"task":"babysit","reason":"leisure"},"routine":[{"minutes_kept":0},{"minutes_kept":0,"habit":"babysit"},{"minutes_kept":0},{"minutes_kept":0},{"minutes_kept":0},{"minutes_kept":0,"habit":"babysit"},{"minutes_kept":0},{"minutes_kept":0}]},{"id":3,"nature":{"hunting_depth":800,"willingness":80},"friend":2,"body":{"depth":0,"breath":55,"lungs":55},"hunger":7105,"tiredness":2377,"choice":{"task":"babysit","reason":"habit"},"routine":[{"minutes_kept":0,"habit":"babysit"},{"minutes_kept":0},{"minutes_kept":0},{"minutes_kept":0},{"minutes_kept":0,"habit":"babysit"},{"minutes_kept":0},{"minutes_kept":0},{"minutes_kept":0}]},{"id":4,"nature":{"hunting_depth":1200,"willingness":55},"friend":0,"body":{"depth":800,"breath":13,"lungs":55},"hunger":2835,"tiredness":2178,"choice":{"task":"dive","reason":"need"},"routine":[{"minutes_kept":0},{"minutes_kept":0},{"minutes_kept":0},{"minutes_kept":0},{"minutes_kept":0},{"minutes_kept":0},{"minutes_kept":0},{"minutes_kept":0}]}],"calf":{"id":5,"body":{"depth":0,"breath":30,"lungs":30},"reach":189,"goal":0,"minutes_until_dive":51},"companion":3,"logbook":{"days":[{"spells":[{"companion":3,"minutes":31},{"companion":0,"minutes":38},{"companion":3,"minutes":107},{"companion":0,"minutes":4},{"companion":2,"minutes":180},{"companion":1,"minutes":179},{"companion":0,"minutes":181},{"companion":3,"minutes":166},{"companion":2,"minutes":194},{"companion":1,"minutes":103},{"companion":0,"minutes":1},{"companion":3,"minutes":7},{"minutes":8},{"companion":4,"minutes":34},{"companion":1,"minutes":27},{"companion":0,"minutes":180}],"length":1440}],"today":{"spells":[{"companion":0,"minutes":5},{"companion":3,"minutes":10}],"length":15}}},"raised":[{"calf":4,"mentor":0,"nature":{"hunting_depth":1200,"willingness":55},"minutes_with_mentor":1877,"minutes_alone":198,"reach":597}]}
