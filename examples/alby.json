{"rails":[{"spot":{"column":0,"row":2},"slope":"level"},{"spot":{"column":1,"row":2},"slope":"level"},{"spot":{"column":2,"row":2},"slope":"level"},{"spot":{"column":3,"row":2},"slope":"level"},{"spot":{"column":4,"row":2},"slope":"level"},{"spot":{"column":5,"row":2},"slope":"level"},{"spot":{"column":6,"row":2},"slope":"level"},{"spot":{"column":7,"row":2},"slope":"level"},{"spot":{"column":8,"row":2},"slope":"level"},{"spot":{"column":9,"row":2},"slope":"level"},{"spot":{"column":10,"row":2},"slope":"level"},{"spot":{"column":11,"row":2},"slope":"level"},{"spot":{"column":12,"row":2},"slope":"level"},{"spot":{"column":13,"row":2},"slope":"level"},{"spot":{"column":14,"row":2},"slope":"level"},{"spot":{"column":15,"row":2},"slope":"level"},{"spot":{"column":16,"row":2},"slope":"level"},{"spot":{"column":17,"row":2},"slope":"level"},{"spot":{"column":18,"row":2},"slope":"level"},{"spot":{"column":19,"row":2},"slope":"level"},{"spot":{"column":20,"row":2},"slope":"level"},{"spot":{"column":21,"row":2},"slope":"level"},{"spot":{"column":22,"row":2},"slope":"level"},{"spot":{"column":23,"row":2},"slope":"level"},{"spot":{"column":24,"row":2},"slope":"level"},{"spot":{"column":25,"row":2},"slope":"level"},{"spot":{"column":26,"row":2},"slope":"level"},{"spot":{"column":27,"row":2},"slope":"level"},{"spot":{"column":28,"row":2},"slope":"level"},{"spot":{"column":29,"row":2},"slope":"level"},{"spot":{"column":30,"row":2},"slope":"level"},{"spot":{"column":0,"row":4},"slope":"level"},{"spot":{"column":1,"row":4},"slope":"level"},{"spot":{"column":2,"row":4},"slope":"level"},{"spot":{"column":3,"row":4},"slope":"level"},{"spot":{"column":4,"row":4},"slope":"level"},{"spot":{"column":5,"row":4},"slope":"level"},{"spot":{"column":6,"row":4},"slope":"level"},{"spot":{"column":7,"row":4},"slope":"level"},{"spot":{"column":8,"row":4},"slope":"level"},{"spot":{"column":9,"row":4},"slope":"level"},{"spot":{"column":10,"row":4},"slope":"level"},{"spot":{"column":11,"row":4},"slope":"level"},{"spot":{"column":12,"row":4},"slope":"level"},{"spot":{"column":13,"row":4},"slope":"level"},{"spot":{"column":14,"row":4},"slope":"level"},{"spot":{"column":15,"row":4},"slope":"level"},{"spot":{"column":16,"row":4},"slope":"level"},{"spot":{"column":17,"row":4},"slope":"level"},{"spot":{"column":18,"row":4},"slope":"level"},{"spot":{"column":19,"row":4},"slope":"level"},{"spot":{"column":20,"row":4},"slope":"level"},{"spot":{"column":21,"row":4},"slope":"level"},{"spot":{"column":22,"row":4},"slope":"level"},{"spot":{"column":23,"row":4},"slope":"level"},{"spot":{"column":24,"row":4},"slope":"level"},{"spot":{"column":25,"row":4},"slope":"level"},{"spot":{"column":26,"row":4},"slope":"level"},{"spot":{"column":27,"row":4},"slope":"level"},{"spot":{"column":28,"row":4},"slope":"level"},{"spot":{"column":29,"row":4},"slope":"level"},{"spot":{"column":30,"row":4},"slope":"level"},{"spot":{"column":4,"row":3},"slope":"falling"},{"spot":{"column":8,"row":1},"slope":"rising"},{"spot":{"column":9,"row":0},"slope":"level"},{"spot":{"column":10,"row":0},"slope":"level"},{"spot":{"column":11,"row":0},"slope":"level"},{"spot":{"column":12,"row":0},"slope":"level"},{"spot":{"column":13,"row":0},"slope":"level"},{"spot":{"column":14,"row":0},"slope":"level"},{"spot":{"column":15,"row":0},"slope":"level"},{"spot":{"column":16,"row":0},"slope":"level"},{"spot":{"column":17,"row":0},"slope":"level"},{"spot":{"column":18,"row":0},"slope":"level"},{"spot":{"column":19,"row":0},"slope":"level"},{"spot":{"column":20,"row":1},"slope":"falling"},{"spot":{"column":8,"row":5},"slope":"falling"},{"spot":{"column":9,"row":6},"slope":"level"},{"spot":{"column":10,"row":6},"slope":"level"},{"spot":{"column":11,"row":6},"slope":"level"},{"spot":{"column":12,"row":6},"slope":"level"},{"spot":{"column":13,"row":6},"slope":"level"},{"spot":{"column":14,"row":6},"slope":"level"},{"spot":{"column":15,"row":6},"slope":"level"},{"spot":{"column":16,"row":6},"slope":"level"},{"spot":{"column":17,"row":6},"slope":"level"},{"spot":{"column":18,"row":6},"slope":"level"},{"spot":{"column":19,"row":6},"slope":"level"},{"spot":{"column":20,"row":6},"slope":"level"},{"spot":{"column":21,"row":6},"slope":"level"},{"spot":{"column":22,"row":6},"slope":"level"},{"spot":{"column":25,"row":3},"slope":"rising"}],"joints":[{"column":4,"row":3},{"column":25,"row":3},{"column":2,"row":2},{"column":2,"row":4},{"column":7,"row":2},{"column":23,"row":2},{"column":18,"row":0},{"column":18,"row":2},{"column":18,"row":4},{"column":28,"row":2},{"column":28,"row":4},{"column":12,"row":0},{"column":12,"row":2},{"column":12,"row":4},{"column":12,"row":6}],"signals":[{"spot":{"column":2,"row":2},"heading":"east"},{"spot":{"column":2,"row":4},"heading":"east"},{"spot":{"column":18,"row":0},"heading":"east"},{"spot":{"column":18,"row":2},"heading":"east"},{"spot":{"column":18,"row":4},"heading":"east"},{"spot":{"column":28,"row":2},"heading":"west"},{"spot":{"column":28,"row":4},"heading":"west"},{"spot":{"column":12,"row":0},"heading":"west"},{"spot":{"column":12,"row":2},"heading":"west"},{"spot":{"column":12,"row":4},"heading":"west"},{"spot":{"column":12,"row":6},"heading":"west"}],"slips":[],"work_area":[{"column":14,"row":4},{"column":15,"row":4},{"column":16,"row":4}],"names":[[{"end":{"column":0,"row":2}},"West"],[{"end":{"column":31,"row":2}},"East"],[{"end":{"column":0,"row":4}},"Mill"],[{"end":{"column":31,"row":4}},"Port"],[{"switch":{"point":{"column":4,"row":2},"heading":"east"}},"P1"],[{"switch":{"point":{"column":5,"row":4},"heading":"west"}},"P2"],[{"switch":{"point":{"column":8,"row":2},"heading":"east"}},"P3"],[{"switch":{"point":{"column":21,"row":2},"heading":"west"}},"P4"],[{"switch":{"point":{"column":8,"row":4},"heading":"east"}},"P5"],[{"end":{"column":23,"row":6}},"Bay"],[{"switch":{"point":{"column":25,"row":4},"heading":"east"}},"P6"],[{"switch":{"point":{"column":26,"row":2},"heading":"west"}},"P7"],[{"signal":{"spot":{"column":2,"row":2},"heading":"east"}},"S1"],[{"signal":{"spot":{"column":2,"row":4},"heading":"east"}},"S2"],[{"signal":{"spot":{"column":18,"row":0},"heading":"east"}},"S3"],[{"signal":{"spot":{"column":18,"row":2},"heading":"east"}},"S4"],[{"signal":{"spot":{"column":18,"row":4},"heading":"east"}},"S5"],[{"signal":{"spot":{"column":28,"row":2},"heading":"west"}},"S6"],[{"signal":{"spot":{"column":28,"row":4},"heading":"west"}},"S7"],[{"signal":{"spot":{"column":12,"row":0},"heading":"west"}},"S8"],[{"signal":{"spot":{"column":12,"row":2},"heading":"west"}},"S9"],[{"signal":{"spot":{"column":12,"row":4},"heading":"west"}},"S10"],[{"signal":{"spot":{"column":12,"row":6},"heading":"west"}},"S11"]]}