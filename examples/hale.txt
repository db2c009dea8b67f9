The Hales of Otley

[Thomas Hale #1], a miller, married [Ann Birch #2] in 1788, at the age of 24. They had two sons, [John Hale #3] and [William Hale #4]. [Ann #2] died in 1831, aged 65.

[John Hale #3] was born about 1790. He was 26 when he married [Sarah Webb #5] in 1817. Their son [John Hale #6] was born in 1822. [John #3] died in 1868, aged 77.

[William Hale #4] married [Jane Firth #7] in 1820. Their daughter [Mary Hale #8] was baptised in 1825. [Mary #8] was 21 when she married her first cousin [John Hale #6] in 1846.

In the 1851 census, [John Hale #3] was 29. The mill burned that winter, perhaps by no accident.

[John #6] and [Mary #8] had a son, [John Hale #9], in 1853. [Emma Hale #10] was the daughter of [John #6] and [Mary #8]. She emigrated to Canada in 1880, aged 24.
