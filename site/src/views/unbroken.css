.range { white-space: nowrap }
