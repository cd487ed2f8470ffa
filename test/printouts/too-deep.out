Recommended schedule for steel with 0.20% carbon
  Boost    3 h 45 min at a carbon potential of 1.10%
  Diffuse  0 h 15 min at a carbon potential of 0.80%
  Total    4 h 00 min

Predicted result
  Case depth      0.867 mm (wanted: 0.200 mm to 0.40% carbon, plus a 5% margin)
  Surface carbon  0.793% (wanted: 0.80%, give or take 0.01%)
  Richest point   0.793%, at a depth of 0.000 mm

Warning: this case is much deeper than wanted. Check the tolerance and the step.

Depth (mm)  Carbon (%)  # is case, and - is below it
     0.000       0.793  ########################################
     0.100       0.781  #######################################
     0.200       0.748  #####################################
     0.300       0.699  ###################################
     0.400       0.642  ################################
     0.500       0.582  #############################
     0.600       0.526  ##########################
     0.700       0.474  ########################
     0.800       0.428  #####################
     0.900       0.387  -------------------
     1.000       0.352  ------------------
     1.100       0.323  ----------------
     1.200       0.297  ---------------
     1.300       0.277  --------------
     1.400       0.259  -------------
     1.500       0.246  ------------
     1.600       0.235  ------------
     1.700       0.226  -----------
     1.800       0.219  -----------

Simplifying assumptions
  - The surface lags by your transfer coefficient, which holds throughout. The
    furnace itself changes potential at once, though a real one takes minutes.
  - The times are at temperature. Heating, cooling and quenching move no carbon.
  - One diffusion figure holds throughout. Really it rises with carbon.
  - The part is flat, and much thicker than its case. Tooth tips and corners
    take up more carbon, and roots less.
  - The steel starts uniform, and all of its carbon stays dissolved. Keep the
    boost below the level at which your steel forms carbides.
  - Case depth is judged by carbon and not by hardness, before any grinding.
Confirm a new schedule with a test piece.
