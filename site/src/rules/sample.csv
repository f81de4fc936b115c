Roll,Length (m),L*,a*,b*
R-101,79.5,42.20,-4.68,-25.13
R-102,54,46.54,-4.15,-24.44
R-103,73.5,42.68,-4.52,-25.25
R-104,48.5,44.84,-4.14,-26.13
R-105,84.5,45.30,-5.11,-25.81
R-106,66.5,44.21,-4.32,-26.74
R-107,60.5,44.81,-4.11,-26.54
R-108,74,44.64,-3.96,-26.42
R-109,73.5,42.80,-4.47,-24.99
R-110,43,42.30,-4.52,-25.43
R-111,62.5,42.92,-4.74,-25.36
R-112,81,41.16,-3.96,-26.76
R-113,67.5,45.77,-4.67,-25.62
R-114,60,40.79,-3.95,-26.91
R-115,43,43.69,-4.35,-26.13
R-116,52,46.29,-5.23,-25.94
R-117,54.5,38.86,-4.72,-25.45
R-118,62.5,46.66,-4.06,-24.16
R-119,93.5,47.63,-4.56,-24.43
R-120,78,45.27,-4.96,-25.99
R-121,92,42.69,-4.63,-25.77
R-122,50.5,43.80,-3.87,-25.92
R-123,63.5,46.06,-5.06,-25.05
R-124,69,40.34,-3.81,-25.90
R-125,55.5,46.37,-2.89,-24.91
R-126,59,41.05,-3.58,-26.13
R-127,85,47.42,-4.15,-24.80
R-128,48,45.29,-4.92,-25.49
R-129,66,46.83,-4.26,-24.44
R-130,77,43.11,-6.42,-24.29
