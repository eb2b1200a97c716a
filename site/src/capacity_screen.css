.stretches small { white-space: normal }
