.step, small { display: block }
b { font-weight: 600 }
