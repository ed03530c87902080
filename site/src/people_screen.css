.person { display: grid; padding-block: 0.25rem }
.person small { font-weight: 400 }
