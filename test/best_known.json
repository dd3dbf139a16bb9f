[{"seed": 1, "cost": 433147.3, "added": {
  "Share cap on supplier 0": [0, 0, 0, 0.0],
  "Share cap on supplier 1": [0, 0, 0, 0.0],
  "Share cap on supplier 2": [0, 0, 0, 0.0],
  "Contract with supplier 2 for part 4": [0, 0, 0, 409.24],
  "Share cap on supplier 3": [0, 0, 0, 0.0],
  "Contract with supplier 3 for part 31": [0, 0, 0, 95.72],
  "Share cap on supplier 4": [0, 0, 0, 0.0],
  "Share cap on supplier 5": [0, 0, 0, 0.0],
  "Contract with supplier 5 for part 33": [0, 0, 0, 0.0],
  "Second source for part 4": [0, 0, 0, 0.0],
  "Second source for part 6": [0, 0, 0, 259.45],
  "Second source for part 9": [0, 0, 0, 0.0],
  "Share cap for part 12": [0, 0, 0, 0.0],
  "Second source for part 13": [0, 0, 0, 51.38],
  "Share cap for part 14": [0, 0, 0, 125.63],
  "Second source for part 15": [0, 0, 0, 61.77],
  "Second source for part 17": [0, 0, 0, 0.0],
  "Second source for part 19": [0, 0, 0, 0.0],
  "Share cap for part 25": [0, 0, 0, 32.53],
  "Second source for part 28": [0, 0, 0, 136.17],
  "Share cap for part 32": [0, 0, 0, 0.0],
  "Share cap for part 34": [0, 0, 0, 7.45],
  "Share cap for part 35": [0, 0, 0, 0.0],
  "Second source for part 35": [0, 0, 0, 0.0],
  "Second source for part 38": [0, 0, 0, 0.0],
  "All of these together": [0, 0, 0, 2500.68]}},
 {"seed": 2, "cost": 403325.04, "added": {
  "Share cap on supplier 0": [0, 0, 0, 0.0],
  "Share cap on supplier 1": [0, 0, 0, 134.95],
  "Share cap on supplier 2": [0, 0, 0, 0.0],
  "Contract with supplier 2 for part 19": [0, 0, 0, 107.41],
  "Share cap on supplier 3": [0, 0, 0, 0.0],
  "Share cap on supplier 4": [0, 0, 0, 0.0],
  "Contract with supplier 4 for part 15": [0, 0, 0, 0.0],
  "Share cap on supplier 5": [0, 0, 0, 614.03],
  "Share cap for part 0": [0, 0, 0, 102.78],
  "Second source for part 1": [0, 0, 0, 0.0],
  "Share cap for part 4": [0, 0, 0, 0.0],
  "Second source for part 5": [0, 0, 0, 25.66],
  "Share cap for part 6": [0, 0, 0, 0.0],
  "Second source for part 10": [0, 0, 0, 5.85],
  "Share cap for part 12": [0, 0, 0, 1163.97],
  "Second source for part 14": [0, 0, 0, 6.42],
  "Second source for part 15": [0, 0, 0, 0.0],
  "Second source for part 17": [0, 0, 0, 110.56],
  "Share cap for part 21": [0, 0, 0, 0.0],
  "Second source for part 22": [0, 0, 0, 0.0],
  "Second source for part 32": [0, 0, 0, 20.92],
  "Second source for part 38": [0, 0, 0, 0.0],
  "Share cap for part 39": [0, 1300, 0, -6939.67],
  "All of these together": [0, 1300, 0, 2541.39]}},
 {"seed": 3, "cost": 549261.23, "added": {
  "Share cap on supplier 0": [0, 0, 0, 0.0],
  "Contract with supplier 0 for part 12": [0, 0, 0, 392.07],
  "Share cap on supplier 1": [0, 0, 0, 697.27],
  "Share cap on supplier 2": [0, 0, 0, 0.0],
  "Contract with supplier 2 for part 14": [0, 0, 0, 373.64],
  "Share cap on supplier 3": [0, 0, 0, 0.0],
  "Contract with supplier 3 for part 21": [0, 0, 0, 0.0],
  "Share cap on supplier 4": [0, 0, 0, 1516.45],
  "Share cap on supplier 5": [0, 0, 0, 0.0],
  "Contract with supplier 5 for part 7": [0, 0, 0, 10.02],
  "Share cap for part 0": [0, 0, 0, 3033.86],
  "Share cap for part 2": [0, 0, 0, 16.12],
  "Second source for part 2": [0, 0, 0, 0.0],
  "Second source for part 4": [0, 0, 0, 74.58],
  "Second source for part 7": [0, 0, 0, 0.0],
  "Second source for part 10": [0, 0, 0, 224.36],
  "Second source for part 12": [0, 0, 0, 0.0],
  "Share cap for part 15": [0, 0, 0, 0.0],
  "Share cap for part 17": [0, 0, 0, 225.41],
  "Second source for part 18": [0, 0, 0, 186.92],
  "Share cap for part 19": [0, 0, 0, 981.44],
  "Second source for part 19": [0, 0, 0, 0.0],
  "Second source for part 27": [0, 0, 0, 97.04],
  "Second source for part 30": [0, 0, 0, 0.35],
  "Share cap for part 32": [0, 0, 0, 107.13],
  "Second source for part 32": [0, 0, 0, 0.0],
  "Second source for part 35": [0, 0, 0, 103.3],
  "Second source for part 37": [0, 0, 0, 0.0],
  "Second source for part 38": [0, 0, 0, 17.22],
  "All of these together": [0, 0, 0, 12737.66]}},
 {"seed": 4, "cost": 400443.56, "added": {
  "Share cap on supplier 0": [0, 0, 0, 0.0],
  "Contract with supplier 0 for part 6": [0, 0, 0, 243.78],
  "Share cap on supplier 1": [0, 0, 0, 0.0],
  "Share cap on supplier 2": [0, 0, 0, 3884.54],
  "Share cap on supplier 3": [0, 0, 0, 0.0],
  "Contract with supplier 3 for part 7": [0, 0, 0, 2652.68],
  "Share cap on supplier 4": [0, 0, 0, 0.0],
  "Share cap on supplier 5": [0, 0, 0, 0.0],
  "Second source for part 0": [0, 0, 0, 662.36],
  "Share cap for part 1": [0, 0, 0, 0.0],
  "Second source for part 1": [0, 0, 0, 0.0],
  "Second source for part 4": [0, 0, 0, 0.69],
  "Second source for part 6": [0, 0, 0, 0.0],
  "Share cap for part 9": [0, 0, 0, 0.0],
  "Second source for part 9": [0, 0, 0, 0.0],
  "Second source for part 12": [0, 0, 0, 77.48],
  "Second source for part 14": [0, 0, 0, 0.0],
  "Second source for part 15": [0, 0, 0, 27.99],
  "Share cap for part 18": [0, 0, 0, 556.69],
  "Share cap for part 20": [0, 0, 0, 192.4],
  "Second source for part 23": [0, 0, 0, 81.34],
  "Share cap for part 26": [0, 0, 0, 315.69],
  "Second source for part 27": [0, 0, 0, 977.26],
  "Second source for part 28": [0, 0, 0, 0.0],
  "Second source for part 32": [0, 0, 0, 146.58],
  "Second source for part 33": [0, 0, 0, 45.21],
  "Share cap for part 38": [0, 0, 0, 0.0],
  "All of these together": [0, 0, 0, 12200.15]}}]
