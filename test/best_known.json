[{"seed": 1, "cost": 433121.1, "added": {
  "Share cap on supplier 0": [0, 0, 0, 168.5],
  "Share cap on supplier 1": [0, 0, 0, 0.0],
  "Share cap on supplier 2": [0, 0, 0, 0.0],
  "Contract with supplier 2 for part 4": [0, 0, 0, 402.81],
  "Share cap on supplier 3": [0, 0, 0, 0.0],
  "Contract with supplier 3 for part 31": [0, 0, 0, 122.15],
  "Share cap on supplier 4": [0, 0, 0, 0.0],
  "Share cap on supplier 5": [0, 0, 0, 0.0],
  "Contract with supplier 5 for part 33": [0, 0, 0, 0.0],
  "Second source for part 4": [0, 0, 0, 0.0],
  "Second source for part 6": [0, 0, 0, 250.32],
  "Second source for part 9": [0, 0, 0, 70.13],
  "Share cap for part 12": [0, 0, 0, 0.0],
  "Second source for part 13": [0, 0, 0, 105.32],
  "Share cap for part 14": [0, 0, 0, 88.22],
  "Second source for part 15": [0, 0, 0, 0.0],
  "Second source for part 17": [0, 0, 0, 0.0],
  "Second source for part 19": [0, 0, 0, 0.0],
  "Share cap for part 25": [0, 0, 0, 33.38],
  "Second source for part 28": [0, 0, 0, 0.0],
  "Share cap for part 32": [0, 0, 0, 0.0],
  "Share cap for part 34": [0, 0, 0, 0.0],
  "Share cap for part 35": [0, 0, 0, 0.0],
  "Second source for part 35": [0, 0, 0, 0.0],
  "Second source for part 38": [0, 0, 0, 0.0],
  "All of these together": [0, 0, 0, 2896.48]}},
 {"seed": 2, "cost": 403334.5, "added": {
  "Share cap on supplier 0": [0, 0, 0, 0.0],
  "Share cap on supplier 1": [0, 0, 0, 167.6],
  "Share cap on supplier 2": [0, 0, 0, 0.0],
  "Contract with supplier 2 for part 19": [0, 0, 0, 105.21],
  "Share cap on supplier 3": [0, 0, 0, 0.0],
  "Share cap on supplier 4": [0, 0, 0, 0.0],
  "Contract with supplier 4 for part 15": [0, 0, 0, 0.0],
  "Share cap on supplier 5": [0, 0, 0, 514.42],
  "Share cap for part 0": [0, 0, 0, 101.85],
  "Second source for part 1": [0, 0, 0, 0.0],
  "Share cap for part 4": [0, 0, 0, 0.0],
  "Second source for part 5": [0, 0, 0, 0.0],
  "Share cap for part 6": [0, 0, 0, 0.0],
  "Second source for part 10": [0, 0, 0, 5.67],
  "Share cap for part 12": [0, 0, 0, 1893.61],
  "Second source for part 14": [0, 0, 0, 4.51],
  "Second source for part 15": [0, 0, 0, 0.0],
  "Second source for part 17": [0, 0, 0, 110.56],
  "Share cap for part 21": [0, 0, 0, 0.0],
  "Second source for part 22": [0, 0, 0, 0.0],
  "Second source for part 32": [0, 0, 0, 0.0],
  "Second source for part 38": [0, 0, 0, 0.0],
  "Share cap for part 39": [0, 1300, 0, -7201.0],
  "All of these together": [0, 1300, 0, 2550.85]}},
 {"seed": 3, "cost": 549245.11, "added": {
  "Share cap on supplier 0": [0, 0, 0, 0.0],
  "Contract with supplier 0 for part 12": [0, 0, 0, 398.01],
  "Share cap on supplier 1": [0, 0, 0, 689.14],
  "Share cap on supplier 2": [0, 0, 0, 0.0],
  "Contract with supplier 2 for part 14": [0, 0, 0, 508.49],
  "Share cap on supplier 3": [0, 0, 0, 0.0],
  "Contract with supplier 3 for part 21": [0, 0, 0, 0.0],
  "Share cap on supplier 4": [0, 0, 0, 1573.26],
  "Share cap on supplier 5": [0, 0, 0, 0.0],
  "Contract with supplier 5 for part 7": [0, 0, 0, 11.38],
  "Share cap for part 0": [0, 0, 0, 3026.18],
  "Share cap for part 2": [0, 0, 0, 27.75],
  "Second source for part 2": [0, 0, 0, 0.0],
  "Second source for part 4": [0, 0, 0, 67.84],
  "Second source for part 7": [0, 0, 0, 0.0],
  "Second source for part 10": [0, 0, 0, 224.86],
  "Second source for part 12": [0, 0, 0, 0.0],
  "Share cap for part 15": [0, 0, 0, 0.0],
  "Share cap for part 17": [0, 0, 0, 179.32],
  "Second source for part 18": [0, 0, 0, 180.98],
  "Share cap for part 19": [0, 0, 0, 895.34],
  "Second source for part 19": [0, 0, 0, 0.0],
  "Second source for part 27": [0, 0, 0, 64.88],
  "Second source for part 30": [0, 0, 0, 6.93],
  "Share cap for part 32": [0, 0, 0, 118.44],
  "Second source for part 32": [0, 0, 0, 0.0],
  "Second source for part 35": [0, 0, 0, 92.28],
  "Second source for part 37": [0, 0, 0, 0.0],
  "Second source for part 38": [0, 0, 0, 2.44],
  "All of these together": [0, 0, 0, 12721.54]}},
 {"seed": 4, "cost": 400115.92, "added": {
  "Share cap on supplier 0": [0, 0, 0, 0.0],
  "Contract with supplier 0 for part 6": [0, 0, 0, 204.18],
  "Share cap on supplier 1": [0, 0, 0, 0.0],
  "Share cap on supplier 2": [0, 0, 0, 3815.99],
  "Share cap on supplier 3": [0, 0, 0, 0.0],
  "Contract with supplier 3 for part 7": [0, 0, 0, 2363.9],
  "Share cap on supplier 4": [0, 0, 0, 0.0],
  "Share cap on supplier 5": [0, 0, 0, 0.0],
  "Second source for part 0": [0, 0, 0, 577.57],
  "Share cap for part 1": [0, 0, 0, 0.0],
  "Second source for part 1": [0, 0, 0, 0.0],
  "Second source for part 4": [0, 0, 0, 1.02],
  "Second source for part 6": [0, 0, 0, 0.0],
  "Share cap for part 9": [0, 0, 0, 0.0],
  "Second source for part 9": [0, 0, 0, 0.0],
  "Second source for part 12": [0, 0, 0, 96.22],
  "Second source for part 14": [0, 0, 0, 0.0],
  "Second source for part 15": [0, 0, 0, 13.98],
  "Share cap for part 18": [0, 0, 0, 635.05],
  "Share cap for part 20": [0, 0, 0, 161.29],
  "Second source for part 23": [0, 0, 0, 58.76],
  "Share cap for part 26": [0, 0, 0, 241.95],
  "Second source for part 27": [0, 0, 0, 728.75],
  "Second source for part 28": [0, 0, 0, 0.0],
  "Second source for part 32": [0, 0, 0, 146.16],
  "Second source for part 33": [0, 0, 0, 46.25],
  "Share cap for part 38": [0, 0, 0, 0.0],
  "All of these together": [0, 0, 0, 12237.82]}}]
