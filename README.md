# plies

Edits a turbine blade's ply schedule, such as examples/spar-cap.plies.

    plies show FILE    # prints the ply counts along the blade
