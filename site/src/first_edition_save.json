{"last_opened": "crackers", "splices": {
  "talking": [
    [{"strip":1,"from":9,"to":11},{"strip":0,"from":5,"to":6}],
    [{"strip":0,"from":3,"to":4},{"strip":1,"from":7,"to":9},{"strip":1,"from":5,"to":6}],
    [{"strip":2,"from":10,"to":12},{"strip":3,"from":5,"to":7}],
    [{"strip":4,"from":14,"to":18},{"strip":4,"from":5,"to":7}],
    [{"strip":5,"from":1,"to":7}],
    [{"strip":6,"from":5,"to":8},{"strip":6,"from":17,"to":20}],
    [{"strip":7,"from":15,"to":19}],
    [{"strip":8,"from":18,"to":21},{"strip":8,"from":11,"to":13},{"strip":8,"from":5,"to":8}]
  ],
  "crackers": [
    [{"strip":0,"from":6,"to":8},{"strip":0,"from":5,"to":6},{"strip":1,"from":7,"to":8}],
    [{"strip":2,"from":4,"to":8},{"strip":1,"from":8,"to":10}],
    [{"strip":3,"from":15,"to":18},{"strip":3,"from":9,"to":12}],
    [{"strip":4,"from":16,"to":18},{"strip":4,"from":11,"to":13}],
    [{"strip":5,"from":3,"to":8},{"strip":5,"from":18,"to":20},{"strip":3,"from":4,"to":5}],
    [{"strip":6,"from":0,"to":6}],
    [{"strip":7,"from":7,"to":11},{"strip":7,"from":20,"to":25}],
    [{"strip":8,"from":11,"to":14},{"strip":8,"from":16,"to":20}]
  ],
  "gold": [
    [{"strip":0,"from":3,"to":5},{"strip":1,"from":6,"to":7}],
    [{"strip":2,"from":12,"to":13},{"strip":2,"from":2,"to":7}],
    [{"strip":3,"from":15,"to":17},{"strip":3,"from":6,"to":9},{"strip":3,"from":12,"to":15}],
    [{"strip":4,"from":14,"to":19}],
    [{"strip":1,"from":3,"to":4},{"strip":5,"from":8,"to":13},{"strip":1,"from":8,"to":9}],
    [{"strip":6,"from":7,"to":11},{"strip":6,"from":26,"to":29}],
    [{"strip":7,"from":9,"to":13},{"strip":7,"from":14,"to":17}],
    [{"strip":8,"from":2,"to":5},{"strip":8,"from":33,"to":35},{"strip":8,"from":9,"to":14}]
  ]
}}
