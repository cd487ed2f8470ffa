Recommended schedule for steel with 0.20% carbon
  Boost    0 h 45 min at a carbon potential of 1.10%
  Diffuse  none
  Total    0 h 45 min

Predicted result
  Case depth      0.303 mm (wanted: 0.200 mm to 0.40% carbon, plus a 5% margin)
  Surface carbon  0.787% (wanted: 0.80%, give or take 0.05%)
  Richest point   0.787%, at a depth of 0.000 mm

Warning: this case is much deeper than wanted. Check the tolerance and the step.

Depth (mm)  Carbon (%)  # is case, and - is below it
     0.000       0.787  #######################################
     0.050       0.708  ###################################
     0.100       0.634  ################################
     0.150       0.566  ############################
     0.200       0.505  #########################
     0.250       0.451  #######################
     0.300       0.403  ####################
     0.350       0.362  ------------------
     0.400       0.328  ----------------
     0.450       0.299  ---------------
     0.500       0.276  --------------
     0.550       0.257  -------------
     0.600       0.242  ------------
     0.650       0.231  ------------

Simplifying assumptions
  - The surface lags by your transfer coefficient, which holds throughout. The
    furnace itself changes potential at once, though a real one takes minutes.
  - The times are at temperature. Heating, cooling and quenching move no carbon.
  - One diffusion figure holds throughout. Really it rises with carbon.
  - The part is flat, and much thicker than its case. Tooth tips and corners
    take up more carbon, and roots less.
  - The steel starts uniform, and all of its carbon stays dissolved. Keep the
    boost below the level at which your steel forms carbides.
  - Case depth is judged by carbon and not by hardness, before any grinding.
Confirm a new schedule with a test piece.
