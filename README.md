# plies

Edits a turbine blade's ply schedule, such as examples/spar-cap.plies.

    plies show FILE    # prints the ply counts along the blade
    plies check FILE   # lists broken rules and notes that are out of date
    plies set FILE --from MM --to MM --count N    # changes the ply count over a stretch
