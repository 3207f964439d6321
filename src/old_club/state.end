
685982969 24736 44 2 5336
