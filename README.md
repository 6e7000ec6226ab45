# Hair color history consultation

An HTTP service that works out which past treatments remain along a client's hair, and guides a home
stylist through testing and timing each section.
