ογϊ†/VσΛΑ1h$›ΰ6#,HύΈΐ8'V,(‘B5ξ