.author { display: grid; max-width: 20rem; overflow-wrap: anywhere }
