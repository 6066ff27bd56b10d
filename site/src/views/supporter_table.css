.code { display: block; font-weight: 400; white-space: normal; overflow-wrap: anywhere }
