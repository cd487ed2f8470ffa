Recommended schedule for steel with 0.20% carbon
  Boost    0 h 33 min at a carbon potential of 1.10%
  Diffuse  none
  Total    0 h 33 min

Predicted result
  Case depth      0.244 mm (wanted: 0.200 mm to 0.40% carbon, plus a 5% margin)
  Surface carbon  0.751% (wanted: 0.80%, give or take 0.05%)
  Richest point   0.751%, at a depth of 0.000 mm

Depth (mm)  Carbon (%)  # is case, and - is below it
     0.000       0.751  ######################################
     0.020       0.715  ####################################
     0.040       0.680  ##################################
     0.060       0.646  ################################
     0.080       0.614  ###############################
     0.100       0.583  #############################
     0.120       0.553  ############################
     0.140       0.525  ##########################
     0.160       0.498  #########################
     0.180       0.472  ########################
     0.200       0.448  ######################
     0.220       0.426  #####################
     0.240       0.404  ####################
     0.260       0.385  -------------------
     0.280       0.366  ------------------
     0.300       0.349  -----------------
     0.320       0.334  -----------------
     0.340       0.319  ----------------
     0.360       0.306  ---------------
     0.380       0.294  ---------------
     0.400       0.283  --------------
     0.420       0.273  --------------
     0.440       0.264  -------------
     0.460       0.256  -------------
     0.480       0.249  ------------
     0.500       0.243  ------------

Simplifying assumptions
  - The surface lags by your transfer coefficient, which holds throughout. The
    furnace itself changes potential at once, though a real one takes minutes.
  - The times are at temperature. Heating, cooling and quenching move no carbon.
  - One diffusion figure holds throughout. Really it rises with carbon.
  - The part is flat, and much thicker than its case. Tooth tips and corners
    take up more carbon, and roots less.
  - The steel starts uniform, and all of its carbon stays dissolved. Keep the
    boost below the level at which your steel forms carbides.
  - Case depth is judged by carbon and not by hardness, before any grinding.
Confirm a new schedule with a test piece.
