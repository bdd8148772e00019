# stance

Decodes tire and wheel size markings into real dimensions.

    stet build
    tmp/main decode '245/40R19 98Y'
