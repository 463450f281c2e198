
813636706 7547 12 2 6950
