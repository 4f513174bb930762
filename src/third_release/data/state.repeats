&I4\\|¥ð¾j§á–ÉkRg€¦$†iF7Ö}) @ƒÂ