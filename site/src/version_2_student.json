{"stet_version":2,"student":"Maya Okafor","school":"Cascade Community College","transcript":{"courses":[{"code":"MTH 251","title":"Differential Calculus","earned":5.00,"calendar":"quarter","grade":"A","topics":["Limits","Derivatives","Chain rule","Optimization"],"is_accepted":true},{"code":"MTH 252","title":"Integral Calculus","earned":5.00,"calendar":"quarter","grade":"A−","topics":["Definite integrals","Fundamental theorem","Integration by parts","Volumes"],"is_accepted":true},{"code":"MTH 253","title":"Sequences and Series","earned":5.00,"calendar":"quarter","grade":"B+","topics":["Sequences","Convergence tests","Taylor series","Conic sections"],"is_accepted":true},{"code":"MTH 254","title":"Vector Calculus","earned":5.00,"calendar":"quarter","grade":"B","topics":["Vectors","Partial derivatives","Gradients","Multiple integrals"],"is_accepted":true},{"code":"CIS 161","title":"Intro to Programming","earned":6.00,"calendar":"quarter","grade":"A","topics":["Variables","Loops","Functions","Lists","Files","Testing"],"is_accepted":true},{"code":"CIS 162","title":"Objects and Data","earned":4.50,"calendar":"quarter","grade":"B+","topics":["Classes","Inheritance","Recursion","Linked lists","Stacks and queues","Sorting"],"is_accepted":true},{"code":"PH 211","title":"General Physics","earned":4.50,"calendar":"quarter","grade":"B","topics":["Kinematics","Newton's laws","Energy","Momentum"],"is_accepted":true},{"code":"PH 214","title":"Physics Laboratory","earned":1.50,"calendar":"quarter","grade":"A","topics":["Measurement","Lab reports"],"is_accepted":true},{"code":"WR 121","title":"Academic Writing","earned":4.50,"calendar":"quarter","grade":"A−","topics":["Argument","Revision","Sources","Citation"],"is_accepted":true},{"code":"ART 131","title":"Drawing","earned":3.00,"calendar":"quarter","grade":"A","topics":["Line","Perspective","Still life"],"is_accepted":true},{"code":"SP 111","title":"Speech, summer session","earned":3.00,"calendar":"semester","grade":"B","topics":["Informative speaking","Persuasion","Delivery"],"is_accepted":true},{"code":"PHL 202","title":"Ethics, summer session","earned":3.00,"calendar":"semester","grade":"C−","topics":["Moral theories","Justice","Bioethics"],"is_accepted":true},{"code":"HST 101","title":"World History","earned":3.00,"calendar":"semester","grade":"F","topics":[],"is_accepted":true}]},"degree":{"name":"B.S. in Data Science","elective_hours":50.00,"courses":[{"code":"MATH 141","title":"Calculus I","hours":4.00,"area":"Mathematics","topics":["Limits","Derivatives","Chain rule","Optimization","Definite integrals","Fundamental theorem"],"prerequisites":[]},{"code":"MATH 142","title":"Calculus II","hours":4.00,"area":"Mathematics","topics":["Integration by parts","Volumes","Sequences","Convergence tests","Taylor series","Polar coordinates"],"prerequisites":["MATH 141"]},{"code":"MATH 241","title":"Calculus III","hours":4.00,"area":"Mathematics","topics":["Vectors","Partial derivatives","Gradients","Multiple integrals","Line integrals","Green's theorem"],"prerequisites":["MATH 142"]},{"code":"MATH 220","title":"Linear Algebra","hours":3.00,"area":"Mathematics","topics":["Vectors","Matrices","Eigenvalues","Least squares"],"prerequisites":["MATH 142"]},{"code":"STAT 310","title":"Probability","hours":3.00,"area":"Mathematics","topics":["Random variables","Distributions","Central limit theorem"],"prerequisites":["MATH 241"]},{"code":"STAT 320","title":"Regression","hours":3.00,"area":"Mathematics","topics":["Estimation","Hypothesis tests","Linear models"],"prerequisites":["STAT 310","MATH 220"]},{"code":"CS 101","title":"Programming I","hours":4.00,"area":"Computing","topics":["Variables","Loops","Functions","Lists","Testing"],"prerequisites":[]},{"code":"CS 102","title":"Programming II","hours":3.00,"area":"Computing","topics":["Classes","Inheritance","Recursion","Linked lists","Exceptions"],"prerequisites":["CS 101"]},{"code":"CS 201","title":"Data Structures","hours":3.00,"area":"Computing","topics":["Linked lists","Stacks and queues","Sorting","Trees","Hash tables","Graphs"],"prerequisites":["CS 102"]},{"code":"CS 240","title":"Databases","hours":3.00,"area":"Computing","topics":["SQL","Schema design","Transactions"],"prerequisites":["CS 102"]},{"code":"CS 310","title":"Algorithms","hours":3.00,"area":"Computing","topics":["Complexity","Graphs","Dynamic programming"],"prerequisites":["CS 201"]},{"code":"CS 340","title":"Data Systems","hours":3.00,"area":"Computing","topics":["Pipelines","Warehouses","Streaming"],"prerequisites":["CS 240"]},{"code":"CS 420","title":"Machine Learning","hours":4.00,"area":"Computing","topics":["Classification","Clustering","Neural networks"],"prerequisites":["STAT 320","CS 201"]},{"code":"DS 490","title":"Capstone I","hours":3.00,"area":"Computing","topics":["Proposal","Data collection"],"prerequisites":["CS 420","CS 340"]},{"code":"DS 491","title":"Capstone II","hours":3.00,"area":"Computing","topics":["Analysis","Presentation"],"prerequisites":["DS 490"]},{"code":"PHYS 151","title":"Mechanics","hours":4.00,"area":"Science","topics":["Kinematics","Newton's laws","Energy","Momentum","Measurement","Lab reports"],"prerequisites":["MATH 141"]},{"code":"PHYS 152","title":"Electricity","hours":4.00,"area":"Science","topics":["Fields","Circuits","Magnetism","Lab reports"],"prerequisites":["PHYS 151"]},{"code":"ENGL 101","title":"Composition","hours":3.00,"area":"Writing and society","topics":["Argument","Revision","Sources","Citation"],"prerequisites":[]},{"code":"ENGL 302","title":"Technical Writing","hours":3.00,"area":"Writing and society","topics":["Reports","Documentation","Revision"],"prerequisites":["ENGL 101"]},{"code":"COMM 110","title":"Public Speaking","hours":3.00,"area":"Writing and society","topics":["Informative speaking","Persuasion","Delivery"],"prerequisites":[]},{"code":"PHIL 215","title":"Data Ethics","hours":3.00,"area":"Writing and society","topics":["Moral theories","Justice","Privacy","Algorithmic bias"],"prerequisites":[]}]},"rulings":[{"question":{"course_hours":0.00,"draws":[{"from":"HST 101","hours":3.00}],"gaps":[]},"verdict":"general","note":""}],"hand_matches":[]}