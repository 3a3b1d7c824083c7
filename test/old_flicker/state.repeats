·­£:õŽ…³%=*K¡<å3>„Øµ`G’Ix‰fèˆ2¯Å–1