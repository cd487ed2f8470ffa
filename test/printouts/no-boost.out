Recommended schedule for steel with 0.20% carbon
  Boost    none
  Diffuse  0 h 01 min at a carbon potential of 0.80%
  Total    0 h 01 min

Predicted result
  Case depth      0.052 mm (wanted: 0.050 mm to 0.40% carbon, plus a 5% margin)
  Surface carbon  0.800% (wanted: 0.80%, give or take 0.05%)
  Richest point   0.800%, at a depth of 0.000 mm

Depth (mm)  Carbon (%)  # is case, and - is below it
     0.000       0.800  ########################################
     0.005       0.756  ######################################
     0.010       0.713  ####################################
     0.015       0.671  ##################################
     0.020       0.629  ###############################
     0.025       0.589  #############################
     0.030       0.550  ############################
     0.035       0.514  ##########################
     0.040       0.479  ########################
     0.045       0.447  ######################
     0.050       0.417  #####################
     0.055       0.389  -------------------
     0.060       0.364  ------------------
     0.065       0.341  -----------------
     0.070       0.321  ----------------
     0.075       0.303  ---------------
     0.080       0.286  --------------
     0.085       0.272  --------------
     0.090       0.260  -------------
     0.095       0.250  ------------
     0.100       0.241  ------------
     0.105       0.233  ------------
     0.110       0.227  -----------

Simplifying assumptions
  - The surface takes on the furnace's potential at once, and so does each
    change of potential. Real furnaces and surfaces lag, most of all in short
    stages, so a real part may need longer in both.
  - The times are at temperature. Heating, cooling and quenching move no carbon.
  - One diffusion figure holds throughout. Really it rises with carbon.
  - The part is flat, and much thicker than its case. Tooth tips and corners
    take up more carbon, and roots less.
  - The steel starts uniform, and all of its carbon stays dissolved. Keep the
    boost below the level at which your steel forms carbides.
  - Case depth is judged by carbon and not by hardness, before any grinding.
Confirm a new schedule with a test piece.
