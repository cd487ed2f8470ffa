Recommended schedule for steel with 0.20% carbon
  Boost    1 h 30 min at a carbon potential of 1.10%
  Diffuse  0 h 15 min at a carbon potential of 0.95%
  Total    1 h 45 min

Predicted result
  Case depth      0.526 mm (wanted: 0.500 mm to 0.40% carbon, plus a 5% margin)
  Surface carbon  0.801% (wanted: 0.80%, give or take 0.05%)
  Richest point   0.801%, at a depth of 0.000 mm

Depth (mm)  Carbon (%)  # is case, and - is below it
     0.000       0.801  ########################################
     0.050       0.761  ######################################
     0.100       0.721  ####################################
     0.150       0.680  ##################################
     0.200       0.639  ################################
     0.250       0.598  ##############################
     0.300       0.558  ############################
     0.350       0.519  ##########################
     0.400       0.482  ########################
     0.450       0.447  ######################
     0.500       0.416  #####################
     0.550       0.386  -------------------
     0.600       0.360  ------------------
     0.650       0.337  -----------------
     0.700       0.316  ----------------
     0.750       0.297  ---------------
     0.800       0.282  --------------
     0.850       0.268  -------------
     0.900       0.256  -------------
     0.950       0.246  ------------
     1.000       0.237  ------------
     1.050       0.230  ------------
     1.100       0.224  -----------

Simplifying assumptions
  - The surface lags by your transfer coefficient, which holds throughout. The
    furnace itself changes potential at once, though a real one takes minutes.
  - The times are at temperature. Heating, cooling and quenching move no carbon.
  - One diffusion figure holds throughout. Really it rises with carbon.
  - The part is flat, and much thicker than its case. Tooth tips and corners
    take up more carbon, and roots less.
  - The steel starts uniform, and all of its carbon stays dissolved. Keep the
    boost below the level at which your steel forms carbides.
  - Case depth is judged by carbon and not by hardness, before any grinding.
Confirm a new schedule with a test piece.
