Recommended schedule for steel with 0.20% carbon
  Boost    3 h 36 min at a carbon potential of 1.10%
  Diffuse  0 h 12 min at a carbon potential of 0.80%
  Total    3 h 48 min

Predicted result
  Case depth      0.841 mm (wanted: 0.800 mm to 0.40% carbon, plus a 5% margin)
  Surface carbon  0.799% (wanted: 0.80%, give or take 0.05%)
  Richest point   0.799%, at a depth of 0.000 mm

Depth (mm)  Carbon (%)  # is case, and - is below it
     0.000       0.799  ########################################
     0.100       0.787  #######################################
     0.200       0.751  ######################################
     0.300       0.696  ###################################
     0.400       0.635  ################################
     0.500       0.573  #############################
     0.600       0.515  ##########################
     0.700       0.463  #######################
     0.800       0.417  #####################
     0.900       0.377  -------------------
     1.000       0.343  -----------------
     1.100       0.314  ----------------
     1.200       0.290  --------------
     1.300       0.270  -------------
     1.400       0.254  -------------
     1.500       0.241  ------------
     1.600       0.230  ------------
     1.700       0.223  -----------

Simplifying assumptions
  - The surface lags by your transfer coefficient, which holds throughout. The
    furnace itself changes potential at once, though a real one takes minutes.
  - The times are at temperature. Heating, cooling and quenching move no carbon.
  - One diffusion figure holds throughout. Really it rises with carbon.
  - The part is flat, and much thicker than its case. Tooth tips and corners
    take up more carbon, and roots less.
  - The steel starts uniform, and all of its carbon stays dissolved. Keep the
    boost below the level at which your steel forms carbides.
  - Case depth is judged by carbon and not by hardness, before any grinding.
Confirm a new schedule with a test piece.
