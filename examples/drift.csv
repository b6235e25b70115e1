profile,pressure_dbar,temperature_c,salinity_psu
labrador-sea,0,3.4,34.60
labrador-sea,200,3.6,34.80
labrador-sea,1000,3.5,34.86
labrador-sea,2000,3.2,34.92
gulf-stream,0,24.5,36.30
gulf-stream,100,21.0,36.65
gulf-stream,400,17.2,36.35
gulf-stream,800,9.0,35.20
gulf-stream,1200,4.8,35.02
gulf-stream,2000,3.7,34.96
equator,0,27.8,35.90
equator,60,26.5,36.20
equator,150,13.5,35.35
equator,500,7.0,34.60
equator,1000,4.5,34.65
equator,2000,3.5,34.96
amazon-plume,0,28.9,31.50
amazon-plume,15,28.6,33.80
amazon-plume,40,27.9,36.20
amazon-plume,150,17.0,36.00
amazon-plume,500,7.6,34.75
amazon-plume,1000,4.9,34.72
amazon-plume,2000,3.5,34.97
