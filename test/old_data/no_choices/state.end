
190919028 2371 5 2 2144
