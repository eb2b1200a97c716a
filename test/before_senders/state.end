
497996900 9750 15 2 4882
