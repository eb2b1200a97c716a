.planting small { display: block }
