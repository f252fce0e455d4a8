.complaint { width: 46rem; max-width: calc(100vw - 2rem) }
textarea { max-height: 60dvh }
