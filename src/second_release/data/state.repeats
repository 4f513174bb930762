Òνοt¶μ;–δηZδ!:βχ°AΡ&Σ&QeφΫλ