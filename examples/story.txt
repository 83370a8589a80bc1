Salt Gate, 54.2, 99.2
Old Mine, -35.5, 140, rest 3, from 100, by 200
Pearl Bank, 0.2, 30.2
Far Wells, 60, -60
