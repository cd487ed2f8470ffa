Recommended schedule for steel with 0.20% carbon
  Boost    54 h 44 min at a carbon potential of 1.10%
  Diffuse  none
  Total    54 h 44 min

Predicted result
  Case depth      2.435 mm (wanted: 0.800 mm to 0.40% carbon, plus a 5% margin)
  Surface carbon  0.750% (wanted: 0.80%, give or take 0.05%)
  Richest point   0.750%, at a depth of 0.000 mm

Warning: this case is much deeper than wanted. Check the tolerance and the step.
Warning: --transfer is usually from 5e-5 to 3e-3 mm/s. Check its unit.

Depth (mm)  Carbon (%)  # is case, and - is below it
     0.000       0.750  ######################################
     0.200       0.714  ####################################
     0.400       0.679  ##################################
     0.600       0.646  ################################
     0.800       0.613  ###############################
     1.000       0.582  #############################
     1.200       0.552  ############################
     1.400       0.524  ##########################
     1.600       0.497  #########################
     1.800       0.471  ########################
     2.000       0.447  ######################
     2.200       0.425  #####################
     2.400       0.404  ####################
     2.600       0.384  -------------------
     2.800       0.366  ------------------
     3.000       0.349  -----------------
     3.200       0.333  -----------------
     3.400       0.319  ----------------
     3.600       0.305  ---------------
     3.800       0.293  ---------------
     4.000       0.283  --------------
     4.200       0.273  --------------
     4.400       0.264  -------------
     4.600       0.256  -------------
     4.800       0.249  ------------
     5.000       0.242  ------------

Simplifying assumptions
  - The surface lags by your transfer coefficient, which holds throughout. The
    furnace itself changes potential at once, though a real one takes minutes.
  - The times are at temperature. Heating, cooling and quenching move no carbon.
  - One diffusion figure holds throughout. Really it rises with carbon.
  - The part is flat, and much thicker than its case. Tooth tips and corners
    take up more carbon, and roots less.
  - The steel starts uniform, and all of its carbon stays dissolved. Keep the
    boost below the level at which your steel forms carbides.
  - Case depth is judged by carbon and not by hardness, before any grinding.
Confirm a new schedule with a test piece.
