{"order":{"name":"Sampler","length":450,"planned":{"rows":10,"length":100},"yarn":{"knot_length":90,"weight":160,"spare":10}},"design":{"width":15,"motifs":[{"name":"Hem","rows":["CCCCCCCCCCCCCCC","SSSSSSSSSSSSSSS","MMMMMMMMMMMMMMM"]},{"name":"Diamond","rows":["IIIIIIICIIIIIII","IIIIIICMCIIIIII","IIIIICMSMCIIIII","IIIICMSSSMCIIII","IIIIICMSMCIIIII","IIIIIICMCIIIIII","IIIIIIICIIIIIII"]},{"name":"Wave","rows":["NNNNNTTTTTNNNNN","TTTTTNNNNNTTTTT"]},{"name":"Ground","rows":["RRRRRRRRRRRRRRR"]}],"bands":[{"id":0,"motif":0,"repeats":1,"is_flipped":false},{"id":1,"motif":1,"repeats":2,"is_flipped":false},{"id":2,"motif":2,"repeats":2,"is_flipped":false,"leeway":{"least":1,"most":4}},{"id":3,"motif":3,"repeats":3,"is_flipped":false,"leeway":{"least":1,"most":6}},{"id":4,"motif":2,"repeats":2,"is_flipped":true,"leeway":{"least":1,"most":4}},{"id":5,"motif":1,"repeats":2,"is_flipped":true},{"id":6,"motif":0,"repeats":1,"is_flipped":true}]},"woven":["CCCCCCCCCCCCCCC","SSSSSSSSSSSSSSS","MMMMMMMMMMMMMMM","IIIIIIINIIIIIII","IIIIIICMCIIIIII","IIIIICMSMCIIIII","IIIICMSSSMCIIII","IIIIICMSMCIIIII","IIIIIICMCIIIIII","IIIIIIICIIIIIII","IIOIIIICIIIIIII","IIIIIICMCIIIIII","IIIIICMSMCIIIII","IIIICMSSSMCIIII","IIIIICMSMCIIIII","IIIIIICMCIIIIII","IIIIIIICIIIIIII"],"accepted":[{"departure":{"kind":"varied","band":1,"repeat":0,"first":3,"end":4,"charted":[{"row":0,"rows":["IIIIIIICIIIIIII"]}],"changes":[{"row":0,"rows":["IIIIIIINIIIIIII"]}]},"choice":"always","amendments":[{"band":1,"reach":{"from_start":0},"changes":[{"row":0,"rows":["IIIIIIINIIIIIII"]}],"is_echo":false},{"band":5,"reach":{"onward":0},"changes":[{"row":6,"rows":["IIIIIIINIIIIIII"]}],"is_echo":true}]},{"departure":{"kind":"varied","band":1,"repeat":1,"first":10,"end":11,"charted":[{"row":0,"rows":["IIIIIIICIIIIIII"]}],"changes":[{"row":0,"rows":["IIOIIIICIIIIIII"]}]},"choice":"always","amendments":[{"band":1,"reach":{"from_start":1},"changes":[{"row":0,"rows":["IIOIIIICIIIIIII"]}],"is_echo":false},{"band":5,"reach":{"onward":0},"changes":[{"row":6,"rows":["IIOIIIICIIIIIII"]}],"is_echo":true}]}]}
