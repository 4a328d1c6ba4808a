# searise

Makes up sea level histories whose causes are fully known, and finds how long a satellite record
must run to show acceleration. SPEC.md has the brief.
