section { scroll-margin-top: 6rem }
